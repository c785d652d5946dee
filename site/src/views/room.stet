// The layout of a screen where glass is bent: a bar, a board, and a column beside it.
import icons { Icon }
import widgets/tooltips

pub view Room(heading: Str, buttons: view(), board: view(), children: view(), ...main) {
  <title>"{heading} · Bending the Glass Flamingo"</title>
  <main class="room" ...>
    <header>
      <a class="button ghost icon" href="?" aria-label="All orders">
        <Icon name={icons.arrow_left}/>
      </a>
      <h1>{heading}</h1>
      buttons()
    </header>
    <div class="stage">board()</div>
    <div class="desk">children()</div>
    <tooltips.Tooltips/>
  </main>
}

pub view BarButton(label: Str, icon: icons.Drawing, ...button) {
  <button class="ghost icon" aria-label={label} data-tip={label} ...><Icon name={icon}/></button>
}
