import ./samples { Pick, Sample }

test "the notice counts the rules that went, and those that changed" (
  sample: Sample,
  boxes: List<Pick>,
  setting_pick: Pick,
  dropped: List<Pick>,
) {
  var kit = sample.kit()
  ids = kit.settings.flat_map(setting => setting.options.map(option => option.id))
  kit.put_rule(boxes.map(pick => ids[pick % ids.size]))
  before = copy kit

  setting = before.settings[setting_pick % before.settings.size]
  gone = dropped.map(pick => setting.options[pick % setting.options.size])
  kit.set_options(setting.id, setting.options.filter(it => not gone.has(it)).map(it => it.label))

  lost = losses(before.rules, kit) else Losses { removed: [], narrowed: [] }
  expect lost.removed.size == before.rules.size - kit.rules.size
  expect lost.removed.size + lost.narrowed.size == before.rules.count(it => not kit.rules.has(it))
}
