// A part of the picture's panel, under a heading that has a note beside it.
pub view Section(title: Str, note: Str, children: view(), ...div) {
  <div ...>
    <h3>{title} <small>{note}</small></h3>
    children()
  </div>
}
