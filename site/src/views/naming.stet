// How her files are named.
import extra/sortable { Sortable }
import ../names { Format, max_name_bytes }
import ../session
import ../wording

pub view NamingPanel() {
  live parts = session.namer.positions.map(at => session.kit.settings[at])
  live longest = session.namer.longest_name()

  fn reorder(move: sortable.Move<Int>) {
    var order = @parts.map(setting => setting.id)
    move.apply(edit order, id => id)
    session.edit_naming(naming => naming.order = copy order)
  }

  <section class="panel">
    <hgroup>
      <h2>"File names"</h2>
      <p>"Every shot gets its own. Drag the parts into the order that you'd like to sort by."</p>
    </hgroup>
    <div class="fields">
      <label>
        "Kit name"
        <input
          placeholder="Optional"
          value={session.naming.prefix}
          on.change={session.edit_naming(naming => naming.prefix = copy value)}
        />
      </label>
      <label>
        "Format"
        <select
          aria-label="Format"
          value={session.naming.format}
          on.change={session.edit_naming(naming => naming.format = value)}
        >
          for format in Format.all { <option value={format.name}>".{format.name}"</option> }
        </select>
      </label>
    </div>
    <Sortable
      items={@parts}
      id={setting => setting.id}
      name={setting => wording.title(setting)}
      label="Parts of a name"
      flow={:across}
      class="parts"
      on.move={reorder(value)}
    >
      view row(setting) {
        <span class="dotted" style.--hue={wording.hue(session.kit, setting.id)}>
          {wording.title(setting)}
        </span>
      }
    </Sortable>
    if session.required.first() is some(shot) {
      <code class="sample">{session.namer.name(shot)}</code>
    }
    if @longest is some(name) and name.size > max_name_bytes {
      <p class="alert warning">
        "Some names may be too long for a disk to take. Shorten the longest options."
      </p>
    }
  </section>
}
