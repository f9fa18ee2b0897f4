import ./checklist { Checklist }
import ./samples { Pick, Sample }

// This finds the pairs from the shots alone, in the slowest and plainest way.
test "the gaps name each uncovered pair once" (sample: Sample, picks: List<Pick>) {
  checklist = Checklist(sample.kit()) catch _ { return }
  taken = picks.map(pick => checklist.shots[pick * 7 % checklist.shots.size])
  var expected = List<(Int, Int, Text)>(), named = List<(Int, Int, Text)>()
  for first in checklist.kit.settings.flat_map(setting => setting.options) {
    for setting in checklist.kit.settings {
      for second in setting.options {
        with_both = checklist.shots.filter(shot => shot.has(first.id) and shot.has(second.id))
        if first.id < second.id
            and not with_both.is_empty()
            and not with_both.any(shot => taken.has(shot)) {
          expected.push((first.id, setting.id, second.label))
        }
      }
    }
  }

  for gap in gaps(checklist.kit, checklist.uncovered(taken)) {
    for partners in gap.partners {
      for it in partners.options { named.push((gap.option.id, partners.setting, it.label)) }
    }
  }

  expect named == expected
}
