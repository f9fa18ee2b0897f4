// The whole run at a glance. Slow settings show as long blocks, and quick ones as fine stripes.
import ../ribbon { Lane, lanes }
import ../session
import ../wording

// A stretch is labeled if it's at least this share of the route, or twice that on a phone.
const least_labeled = 0.045

pub view RoutePanel() {
  live length = session.run.size
  live all_lanes = lanes(session.kit, session.run)

  if @length == 0 { return }

  <section class="panel">
    <hgroup>
      <h2>"The route"</h2>
      <p>
        "Read it from left to right. Each change of shade is a switch, and the slowest setting is on top."
      </p>
    </hgroup>
    <div class="lanes" style.--done="{percent(session.captured.size, @length)}%">
      for lane in @all_lanes key lane.setting.id { <LaneRow lane={lane} length={@length}/> }
    </div>
  </section>
}

view LaneRow(lane: Lane, length: Int) {
  <div class="lane" style.--hue={wording.hue(session.kit, lane.setting.id)}>
    <p class="lane-name">
      <b>"{wording.title(lane.setting)} "</b><small>{wording.duration(lane.setting.seconds)}</small>
    </p>
    <div class="track" aria-hidden="true">
      <svg viewBox="0 0 {max(1, length)} 1" preserveAspectRatio="none">
        for index, option in lane.setting.options key option.id {
          <path
            d={lane.outline(option.id)}
            style.--shade={shade(index, lane.setting.options.size)}
          />
        }
      </svg>
      for stretch in lane.stretches if F64(stretch.length) >= least_labeled * F64(length) {
        <span
          class.slim={F64(stretch.length) < 2.0 * least_labeled * F64(length)}
          style.left="{percent(stretch.start, length)}%"
          style.width="{percent(stretch.length, length)}%"
        >
          {lane.setting.option(stretch.option).label}
        </span>
      }
    </div>
    <p class="switch-count">{lane.switch_count().with_noun("switch", "switches")}</p>
  </div>
}

fn percent(part: Int, whole: Int) -> F64 { 100.0 * F64(part) / F64(max(1, whole)) }

// This runs from 0 for a setting's first option to 1 for its last.
fn shade(index: Int, count: Int) -> F64 { F64(index) / F64(max(1, count - 1)) }
