import ../gaps { gaps }
import ../pairs { Pair }
import ../session
import ./tag { Tag }

// Names every one of the pairs.
pub view GapList(pairs: List<Pair>) {
  <ul class="gaps" tabindex="0" aria-label="Uncovered pairs">
    for gap in gaps(session.kit, pairs) key gap.option.id {
      <li>
        <Tag setting={gap.setting} labels={[gap.option.label]}/>
        <span class="muted">" with "</span>
        for partners in gap.partners {
          <Tag setting={partners.setting} labels={partners.options.map(option => option.label)}/>" "
        }
      </li>
    }
  </ul>
}
