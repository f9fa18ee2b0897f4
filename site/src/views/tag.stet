import ../kit { SettingId }
import ../session
import ../wording

// Some options of one setting, in that setting's hue.
pub view Tag(setting: SettingId, labels: List<Text>) {
  <span class="tag" style.--hue={wording.hue(session.kit, setting)}>
    <small>"{wording.setting_title(session.kit, setting)}: "</small>
    {labels.join(", ")}
  </span>
}
