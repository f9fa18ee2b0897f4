// What the designer lists: her settings, their options, and the combinations that can't be.
// Everything is known by an id that's never used again, so her progress outlasts a renaming.
import json { Json }
import unicode
import ./ruling { is_whole, matches_ticks, rule_of, tidied }
import ./shots { Shot, is_combination, is_impossible }
import ./words { Word, is_fit, on_disk, unused_word }

pub type SettingId = Int
pub type OptionId = Int
pub type Seconds = Int where 0 <= it <= 3600, "Give from 0 to 3,600 seconds."

// `word` is how the option is spelled in a file name.
pub data Option is Json { key id: OptionId, label: Text, word: Word }

// `seconds` is how long it takes to go from any of its options to any other.
pub type Setting {
  pub readonly key id: SettingId,
  pub readonly name: Text,
  pub readonly seconds: Seconds,
  pub readonly options: List<Option>,
}
  // allow(slow-guard): People type these lists, so they stay short.
  claim every later in 0..@options.size {
    every earlier in 0..later {
      @options[earlier].id != @options[later].id and @options[earlier].word != @options[later].word
    }
  }

pub Setting is Json

pub fn Setting.has(self, id: OptionId) -> Bool { @options.any(option => option.id == id) }

pub fn Setting.option(self, id: OptionId) -> read Option {
  @options.first_where(option => option.id == id) else panic("the setting has no such option")
}

// Each word can go in a file name, and no disk takes two of them for one.
pub spec fn has_fit_words(options: [Option]) -> Bool {
  (every option in options { is_fit(option.word) })
    and options.all_distinct(option => on_disk(option.word))
}

// No two labels differ only in case, in spaces at the ends, or in how accents are stored.
spec fn has_distinct_labels(options: [Option]) -> Bool {
  options.all_distinct(option => unicode.name_key(option.label))
}

// A word that's fit is kept, since she may have files that are named with it.
pub fn Setting.respelled(self) -> Setting {
  claim has_fit_words(result.options)
  claim if has_fit_words(@options) { result == self }
  claim result == Setting { ..self, options: result.options }
    and result.options.size == @options.size
  claim every at, option in @options {
    result.options[at] == Option { ..option, word: result.options[at].word }
  }

  var options = List<Option>(), keys = Set<Text>()
  for at, option in @options {
    invariant every spelling: Text {
      keys.has(spelling) == any done in options { on_disk(done.word) == spelling }
    }

    invariant if has_fit_words(@options) { options == @options[..at] }

    var word: Word = copy option.word
    if not is_fit(word) or keys.has(on_disk(word)) {
      others = options.map(it => it.word) + @options.map(it => it.word).filter(it => is_fit(it))
      word = unused_word(option.label, others)
    }

    keys.add(on_disk(word))
    options.push(Option { ..option, word })
  }

  Setting { ..self, options }
}

// An impossible combination. Each condition lists options of one setting, and the rule applies to
// a shot that has one from every condition.
pub data Rule is Json { conditions: List<List<OptionId>> }

pub type Kit {
  pub readonly settings: List<Setting> = [],
  pub readonly rules: List<Rule> = [],
  pub shot_seconds: Seconds = 8,
  next_id: Int = 1,
}
  claim every setting in @settings {
    setting.id < @next_id and every option in setting.options { option.id < @next_id }
  }
  // allow(slow-guard): People type these lists, so they stay short.
  claim every later in 0..@settings.size {
    every earlier in 0..later { are_separate(@settings[earlier], @settings[later]) }
  }
  // An id is never used again, so no old tick or rule can come to mean a new option.
  claim every pub method {
    @next_id >= old @next_id and every setting in @settings {
      every option in setting.options {
        has_option(old @settings, option.id) or option.id >= old @next_id
      }
    }
  }
  // No edit lists an option twice. A saved kit may already do so, and has to stay readable.
  claim every pub method {
    if every setting in old @settings { has_distinct_labels(setting.options) } {
      every setting in @settings { has_distinct_labels(setting.options) }
    }
  }
  // Unless she edits a rule, a shot whose options are all still there is as possible as it was.
  claim every pub method except [put_rule, remove_rule] {
    every shot: Shot {
      if every id in shot { has_option(@settings, id) } {
        is_impossible(@rules, shot) == is_impossible(old @rules, shot)
      }
    }
  }
  // Nor do the rules change at all, unless one has lost an option, which she's told of.
  claim every pub method except [put_rule, remove_rule] {
    if every rule in old @rules { is_whole(rule, @settings) } { @rules == old @rules }
  }
  // A shot lists its options in the settings' order, so that has to stay for its tick to.
  claim every pub method except [add_setting, remove_setting] {
    @settings.size == (old @settings).size
      and every at, setting in @settings { setting.id == (old @settings)[at].id }
  }
  // Renaming or timing a setting, and editing a rule, leave every combination as it was.
  claim every pub method except [add_setting, remove_setting, set_options] {
    every shot: Shot {
      is_combination(@settings, shot) == is_combination(old @settings, shot)
    }
  }

pub Kit is Json

fn are_separate(a: Setting, b: Setting) -> Bool {
  a.id != b.id and a.options.all(option => not b.has(option.id))
}

pub fn Kit.new() -> Kit { Kit {} }

pub fn has_option(settings: [Setting], id: OptionId) -> Bool {
  settings.any(setting => setting.has(id))
}

pub fn without_empty_settings(kit: Kit) -> Kit {
  Kit { ..kit, settings: kit.settings.filter(setting => not setting.options.is_empty()) }
}

// A label that only changes its case, and keeps its word, still means what it did.
pub fn is_relabeled(before: Kit, after: Kit, id: OptionId) -> Bool {
  (some(was), some(now)) = (before.option(id), after.option(id)) else return false
  was.word != now.word or unicode.name_key(was.label) != unicode.name_key(now.label)
}

fn Kit.option(self, id: OptionId) -> Option? {
  (try @settings.first_where(setting => setting.has(id))).option(id)
}

pub fn Kit.position(self, id: SettingId) -> Int? {
  @settings.find_where(setting => setting.id == id)
}

pub fn Kit.add_setting(edit self, name: Str, seconds: Seconds) -> SettingId {
  id = @next_id
  @next_id += 1
  @settings.push(Setting { id, name, seconds, options: [] })
  id
}

pub fn Kit.rename_setting(edit self, id: SettingId, name: Str) {
  at = @position(id) else return
  @settings[at].name = name
}

pub fn Kit.time_setting(edit self, id: SettingId, seconds: Seconds) {
  at = @position(id) else return
  @settings[at].seconds = seconds
}

// A kit from a file may have any words, and rules about options that it lacks.
pub fn Kit.mend(edit self) {
  claim every setting in @settings { has_fit_words(setting.options) }

  @settings = @settings.map(setting => setting.respelled())
  @rules = tidied(@rules, @settings)
}

pub fn Kit.remove_setting(edit self, id: SettingId) {
  claim every setting: Setting {
    @settings.has(setting) == (setting.id != id and (old @settings).has(setting))
  }

  at = @position(id) else return
  @settings.remove(at)
  @rules = tidied(@rules, @settings)
}

// Gives a setting the options that have these labels. If just one label has gone, the first new one
// is taken for its correction, and the option keeps its rules and its captured shots. One that's
// corrected to another option's label just goes.
pub fn Kit.set_options(edit self, id: SettingId, labels: [Text]) {
  claim every at, setting in old @settings {
    if setting.id != id { @settings[at] == setting }
  }

  // An option that's still listed is as it was, so it keeps its ticks and its file names.
  claim every at, setting in old @settings {
    every option in setting.options {
      if labels.has(option.label) { @settings[at].options.has(option) }
    }
  }

  claim every setting in @settings {
    if setting.id == id {
      every option in setting.options { labels.has(option.label) }
    }
  }

  // A correction to a label that no other option has keeps every id.
  claim every at, setting in old @settings {
    spec gone_count = setting.options.count(option => not labels.has(option.label))
    spec added_count =
      labels.count(label => not setting.options.any(option => option.label == label))
    spec is_new = every label in labels {
      every option in setting.options {
        if labels.has(option.label) and not setting.options.any(it => it.label == label) {
          unicode.name_key(option.label) != unicode.name_key(label)
        }
      }
    }

    if setting.id == id and gone_count == 1 and added_count >= 1 and is_new {
      setting.options.size <= @settings[at].options.size < setting.options.size + added_count
        and every index, option in setting.options { @settings[at].options[index].id == option.id }
    }
  }

  at = @position(id) else return
  options = copy @settings[at].options
  gone = options.filter(option => not labels.has(option.label))
  added = labels.filter(label => not options.any(option => option.label == label))
  prove gone.size == options.count(option => not labels.has(option.label))
  prove added.size == labels.count(label => not options.any(option => option.label == label))
  prove every other, setting in @settings { setting.id != id or other == at }
  if gone is [corrected]
      and added is [label, ..]
      and not is_listed(options.filter(option => option.id != corrected.id), label) {
    @relabel_option(at, corrected.id, label)
    return @add_options(at, added[1..])
  }

  @keep_options(at, labels)
  @add_options(at, added)

  @rules = tidied(@rules, @settings)
}

// The kit's other settings and its rules are as they were.
spec fn only_changes(before: Kit, after: Kit, at: Int) -> Bool {
  after.rules == before.rules
    and after.next_id >= before.next_id
    and after.settings.size == before.settings.size
    and every other, setting in before.settings {
      after.settings[other]
        == if other == at {
          Setting { ..setting, options: after.settings[other].options }
        } else {
          setting
        }
    }
}

fn is_listed(options: [Option], label: Str) -> Bool {
  options.any(option => unicode.name_key(option.label) == unicode.name_key(label))
}

fn Kit.add_options(edit self, at: Int, labels: [Text]) {
  require 0 <= at < @settings.size
  spec was = (old @settings)[at].options
  claim only_changes(old self, self, at)
  claim if has_distinct_labels(was) { has_distinct_labels(@settings[at].options) }
  claim was.size <= @settings[at].options.size <= was.size + labels.size
  claim every index, option in was { @settings[at].options[index] == option }
  claim every option in @settings[at].options {
    was.has(option) or (labels.has(option.label) and option.id >= old @next_id)
  }

  for label in labels {
    options = copy @settings[at].options
    if is_listed(options, label) { continue }

    word = unused_word(label, options.map(option => option.word))
    @settings[at].options.push(Option { id: @next_id, label, word })
    @next_id += 1
  }
}

fn Kit.relabel_option(edit self, at: Int, id: OptionId, label: Str) {
  claim only_changes(old self, self, at)
  claim @settings[at].options.size == (old @settings)[at].options.size
  claim every index, was in (old @settings)[at].options {
    spec now = @settings[at].options[index]
    if was.id == id { now.id == id and now.label == label } else { now == was }
  }

  options = copy @settings[at].options
  index = options.find_where(option => option.id == id) else return
  taken = options.filter(option => option.id != id).map(option => option.word)
  @settings[at].options[index] = Option { id, label, word: unused_word(label, taken) }
}

fn Kit.keep_options(edit self, at: Int, labels: [Text]) {
  claim only_changes(old self, self, at)
  claim if has_distinct_labels((old @settings)[at].options) {
    has_distinct_labels(@settings[at].options)
  }

  claim every option: Option {
    @settings[at].options.has(option)
      == (labels.has(option.label) and (old @settings)[at].options.has(option))
  }

  @settings[at].options.retain(option => labels.has(option.label))
}

// Adds a rule that has the ticked options, in place of `replaced` if the kit has that.
pub fn Kit.put_rule(edit self, ticked: [OptionId], replaced: Rule? = none) {
  spec has_ticks = any id in ticked { has_option(old @settings, id) }
  claim if not has_ticks { @rules == old @rules }

  // It rules out what she ticked, along with what her other rules did, and nothing else.
  claim if has_ticks {
    every shot: Shot {
      if is_combination(@settings, shot) {
        spec others = (old @rules).filter(rule => replaced != rule)
        spec is_banned = matches_ticks(@settings, ticked, shot) or is_impossible(others, shot)
        is_impossible(@rules, shot) == is_banned
      }
    }
  }

  rule = rule_of(self, ticked)
  if rule.conditions.is_empty() { return }

  // Narrowing can leave two rules the same, and then both are replaced.
  if not @rules.has(rule) {
    @rules.insert(@rules.find_where(other => replaced == other) else @rules.size, rule)
  }

  @rules.retain(other => other == rule or replaced != other)
}

pub fn Kit.remove_rule(edit self, removed: Rule) {
  claim every rule: Rule {
    @rules.has(rule) == (rule != removed and (old @rules).has(rule))
  }

  @rules.retain(rule => rule != removed)
}
