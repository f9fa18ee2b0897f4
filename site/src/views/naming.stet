// How her files are named.
import extra/sortable { Sortable }
import ../kit { OptionId, Setting }
import ../names { Format, Hindrance, max_name_bytes }
import ../session
import ../shots { Shot }
import ../wording

pub view NamingPanel() {
  live parts = session.namer.positions.map(at => session.kit.settings[at])
  live hindered =
    session.required.filter_map(shot => (copy shot, try session.namer.hindrance(shot)))
  live is_too_long = (session.namer.longest_name()?.size else 0) > max_name_bytes
    or @hindered.any(((shot, _)) => session.namer.name(shot).size > max_name_bytes)

  fn reorder(move: sortable.Move<Int>) {
    var order = @parts.map(setting => setting.id)
    move.apply(edit order, id => id)
    session.reorder_parts(order)
  }

  <section class="panel">
    <hgroup>
      <h2>"File names"</h2>
      <p>"Every shot gets its own. Drag the parts into the order that you'd like to sort by."</p>
    </hgroup>
    <div class="fields">
      <label>
        "Kit name"
        <input
          placeholder="Optional"
          value={session.naming.prefix}
          on.change={session.edit_naming(naming => naming.prefix = copy value)}
        />
      </label>
      <label>
        "Format"
        <select
          aria-label="Format"
          value={session.naming.format}
          on.change={session.edit_naming(naming => naming.format = value)}
        >
          for format in Format.all { <option value={format.name}>".{format.name}"</option> }
        </select>
      </label>
    </div>
    <Sortable
      items={@parts}
      id={setting => setting.id}
      name={setting => wording.title(setting)}
      label="Parts of a name"
      flow={:across}
      class="parts"
      on.move={reorder(value)}
    >
      view row(setting) {
        <span class="dotted" style.--hue={wording.hue(session.kit, setting.id)}>
          {wording.title(setting)}
        </span>
      }
    </Sortable>
    if not @parts.is_empty() {
      <fieldset class="usual">
        <legend>"Usual options " <span class="muted">"are left out of names"</span></legend>
        for part in session.namer.parts key part.setting.id {
          <UsualChoice setting={part.setting} usual={part.usual}/>
        }
      </fieldset>
    }
    if session.required.first() is some(shot) {
      <code class="sample">{session.namer.name(shot)}</code>
    }
    for hindrance in Hindrance.all {
      <FullNames
        hindrance={hindrance}
        shots={@hindered.filter(it => it.1 == hindrance).map(it => it.0)}
      />
    }
    if @is_too_long {
      <p class="alert warning">
        "Some names may be too long for a disk to take. Shorten the longest options."
      </p>
    }
  </section>
}

view UsualChoice(setting: Setting, usual: OptionId?) {
  <label style.--hue={wording.hue(session.kit, setting.id)}>
    <span class="dotted">{wording.title(setting)}</span>
    <select
      aria-label="Usual {wording.title(setting)}"
      value={usual}
      on.change={session.edit_naming(naming => naming.set_usual(setting, value))}
    >
      <option value="">"No usual option"</option>
      for option in setting.options { <option value={option.id}>{option.label}</option> }
    </select>
  </label>
}

view FullNames(hindrance: Hindrance, shots: List<Shot>) {
  shot = shots.first() else return

  <p class="alert warning full-names">
    <span>
      match hindrance {
        :nothing_left => {
          <code>{session.namer.name(shot)}</code>
          " keeps its full name, since nothing would be left of it. Give the kit a name to shorten it."
        }
        :shared => {
          if shots.size > 1 { "{shots.size.with_commas()} shots, such as " }
          <code>{session.namer.name(shot)}</code>
          if shots.size > 1 { ", keep their full names" } else { " keeps its full name" }
          ", since two combinations would have the same short one. To shorten them, relabel the options that two settings share."
        }
      }
    </span>
  </p>
}
