// The buttons under the note.
import icons { Icon }
import ../input/commands { Action }
import ../input/session { Session }
import ../rules/space { Spot }

pub view Tools(session: Session, on.run: Action, ...div) {
  live job = session.job
  live is_marking = session.pencil is not none
  live can_change_layer =
    @job.hand is :placing(_, _) or @job.open_headings().any(heading => heading.axis == :deep)

  <div class="tools" ...>
    <LayerTool
      at={@job.spot()}
      disabled={@is_marking or not @can_change_layer}
      on.click={on.run(:change_layer)}
    />
    <Tool
      label="Take back"
      icon={icons.delete}
      disabled={@is_marking or @job.run_behind() is none}
      on.click={on.run(:take_back)}
    />
    <Tool
      label="Next end"
      icon={icons.flame}
      disabled={@is_marking or @job.tips().is_empty()}
      on.click={on.run(:next_end)}
    />
    <Tool label="Pencil" icon={icons.pencil} aria-pressed={@is_marking} on.click={on.run(:pencil)}/>
    <Tool
      label="Undo"
      icon={icons.undo_2}
      disabled={not session.history.can_undo()}
      on.click={on.run(:undo)}
    />
    <Tool
      label="Redo"
      icon={icons.redo_2}
      disabled={not session.history.can_redo()}
      on.click={on.run(:redo)}
    />
    <Tool label="Nudge" icon={icons.footprints} on.click={on.run(:nudge)}/>
    <Tool label="Hint" icon={icons.lightbulb} on.click={on.run(:hint)}/>
  </div>
}

pub view Tool(label: Str, icon: icons.Drawing, ...button) {
  <button type="button" ...><Icon name={icon}/>{label}</button>
}

pub view LayerTool(at: Spot?, ...button) {
  live is_behind = at?.layer == space.back

  <button type="button" ...>
    <Icon name={if @is_behind { icons.arrow_up_left } else { icons.arrow_down_right }}/>
    if @is_behind { "Rise" } else { "Dip" }
  </button>
}
