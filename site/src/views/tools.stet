// The buttons on the desk that work the glass, for an order and for the studio.
import icons { Icon }
import ../input/commands { Action }
import ../input/session { Session }
import ../input/sketch { Sketch }
import ../rules/space { Spot }

pub view OrderTools(session: Session, on.run: Action) {
  live job = session.job
  live is_marking = session.pencil is not none
  live can_change_layer =
    @job.hand is :placing(_, _) or @job.open_headings().any(heading => heading.axis == :deep)

  <div class="tools dock">
    <LayerTool
      at={@job.spot()}
      disabled={@is_marking or not @can_change_layer}
      on.click={on.run(:change_layer)}
    />
    <TakeBack disabled={@is_marking or @job.run_behind() is none} on.click={on.run(:take_back)}/>
    <Tool
      label="Next end"
      icon={icons.flame}
      disabled={@is_marking or @job.tips().is_empty()}
      on.click={on.run(:next_end)}
    />
    <Tool label="Pencil" icon={icons.pencil} aria-pressed={@is_marking} on.click={on.run(:pencil)}/>
    <UndoAndRedo
      can_undo={session.history.can_undo()}
      can_redo={session.history.can_redo()}
      on.run={on.run(value)}
    />
    <Tool label="Nudge" icon={icons.footprints} on.click={on.run(:nudge)}/>
    <Tool label="Hint" icon={icons.lightbulb} on.click={on.run(:hint)}/>
  </div>
}

pub view StudioTools(sketch: Sketch, on.run: Action) {
  live can_change_layer = sketch.grip()?.open.has(sketch.tube.end().through()) == true

  <div class="tools pairs">
    <LayerTool
      at={sketch.tube.end()}
      disabled={not @can_change_layer}
      on.click={on.run(:change_layer)}
    />
    <TakeBack disabled={sketch.is_placing} on.click={on.run(:take_back)}/>
    <UndoAndRedo
      can_undo={sketch.history.can_undo()}
      can_redo={sketch.history.can_redo()}
      on.run={on.run(value)}
    />
    <Tool
      class="wide"
      label="Mirror"
      icon={icons.flip_vertical_2}
      disabled={sketch.tube.runs.is_empty()}
      on.click={on.run(:mirror)}
    />
  </div>
}

view TakeBack(...button) {<Tool label="Take back" icon={icons.delete} .../>}

view UndoAndRedo(can_undo: Bool, can_redo: Bool, on.run: Action) {
  <Tool label="Undo" icon={icons.undo_2} disabled={not can_undo} on.click={on.run(:undo)}/>
  <Tool label="Redo" icon={icons.redo_2} disabled={not can_redo} on.click={on.run(:redo)}/>
}

view Tool(label: Str, icon: icons.Drawing, ...button) {
  <button type="button" ...><Icon name={icon}/>{label}</button>
}

view LayerTool(at: Spot?, ...button) {
  live is_behind = at?.layer == space.back

  <button type="button" ...>
    <Icon name={if @is_behind { icons.arrow_up_left } else { icons.arrow_down_right }}/>
    if @is_behind { "Rise" } else { "Dip" }
  </button>
}
