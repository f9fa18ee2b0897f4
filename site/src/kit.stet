// What the designer lists: her settings, their options, and the combinations that can't be.
// Everything is known by an id that's never used again, so her progress outlasts a renaming.
import json { Json }
import unicode
import ./words { FitWord, Word, is_fit, on_disk, unused_word }

pub type SettingId = Int
pub type OptionId = Int
pub type Seconds = Int where 0 <= it <= 3600, "Give from 0 to 3,600 seconds."

// `word` is how the option is spelled in a file name.
pub data Option is Json { key id: OptionId, label: Text, word: Word }

// `seconds` is how long it takes to go from any of its options to any other.
pub type Setting {
  pub readonly key id: SettingId,
  pub readonly name: Text,
  pub readonly seconds: Seconds,
  pub readonly options: List<Option>,
}
  // allow(slow-guard): People type these lists, so they stay short.
  claim every later in 0..@options.size {
    every earlier in 0..later {
      @options[earlier].id != @options[later].id and @options[earlier].word != @options[later].word
    }
  }

pub Setting is Json

pub fn Setting.has(self, id: OptionId) -> Bool { @options.any(option => option.id == id) }

pub fn Setting.option(self, id: OptionId) -> read Option {
  @options.first_where(option => option.id == id) else panic("the setting has no such option")
}

// Each word can go in a file name, and no disk takes two of them for one.
pub spec fn has_fit_words(options: [Option]) -> Bool {
  (every option in options { is_fit(option.word) })
    and options.all_distinct(option => on_disk(option.word))
}

// A word that's fit is kept, since she may have files that are named with it.
pub fn Setting.respelled(self) -> Setting {
  claim has_fit_words(result.options)
  claim if has_fit_words(@options) { result == self }
  claim result == Setting { ..self, options: result.options }
    and result.options.size == @options.size
  claim every at, option in @options {
    result.options[at] == Option { ..option, word: result.options[at].word }
  }

  var options = List<Option>(), keys = Set<Text>()
  for at, option in @options {
    invariant options.size == at and has_fit_words(options)
    invariant every i in 0..at {
      options[i] == Option { ..@options[i], word: options[i].word }
    }

    invariant every spelling: Text {
      keys.has(spelling) == any done in options { on_disk(done.word) == spelling }
    }

    invariant if has_fit_words(@options) { options == @options[..at] }

    var word: Word = copy option.word
    if not is_fit(word) or keys.has(on_disk(word)) {
      others = options.map(it => it.word) + @options.map(it => it.word).filter(it => is_fit(it))
      word = unused_word(option.label, others)
    }

    keys.add(on_disk(word))
    options.push(Option { ..option, word })
  }

  Setting { ..self, options }
}

// An impossible combination. Each condition lists options of one setting, and the rule applies to
// a shot that has one from every condition.
pub data Rule is Json { conditions: List<List<OptionId>> }

pub type Kit {
  pub readonly settings: List<Setting> = [],
  pub rules: List<Rule> = [],
  pub shot_seconds: Seconds = 8,
  next_id: Int = 1,
}
  claim every setting in @settings {
    setting.id < @next_id and every option in setting.options { option.id < @next_id }
  }
  // allow(slow-guard): People type these lists, so they stay short.
  claim every later in 0..@settings.size {
    every earlier in 0..later { are_separate(@settings[earlier], @settings[later]) }
  }

pub Kit is Json

fn are_separate(a: Setting, b: Setting) -> Bool {
  a.id != b.id and a.options.all(option => not b.has(option.id))
}

pub fn Kit.new() -> Kit { Kit {} }

pub fn Kit.has(self, id: OptionId) -> Bool { @settings.any(setting => setting.has(id)) }

pub fn Kit.position(self, id: SettingId) -> Int? {
  @settings.find_where(setting => setting.id == id)
}

pub fn Kit.add_setting(edit self, name: Str, seconds: Seconds) -> SettingId {
  id = @next_id
  @next_id += 1
  @settings.push(Setting { id, name, seconds, options: [] })
  id
}

pub fn Kit.rename_setting(edit self, id: SettingId, name: Str) {
  at = @position(id) else return
  @settings[at].name = name
}

pub fn Kit.time_setting(edit self, id: SettingId, seconds: Seconds) {
  at = @position(id) else return
  @settings[at].seconds = seconds
}

// A kit from a file may have any words.
pub fn Kit.respell(edit self) { @settings = @settings.map(setting => setting.respelled()) }

pub fn Kit.remove_setting(edit self, id: SettingId) {
  at = @position(id) else return
  @settings.remove(at)
  @tidy_rules()
}

// Gives a setting the options that have these labels. If just one label differs, it's taken for a
// correction, and the option keeps its rules and its captured shots.
pub fn Kit.set_options(edit self, id: SettingId, labels: [Text]) {
  at = @position(id) else return
  options = copy @settings[at].options
  gone = options.filter(option => not labels.has(option.label))
  added = labels.filter(label => not options.any(option => option.label == label))
  if gone is [corrected] and added is [label] { return @relabel_option(at, corrected.id, label) }

  for option in gone { @remove_option(at, option.id) }
  for label in added { @add_option(at, label) }
  @tidy_rules()
}

fn Kit.add_option(edit self, at: Int, label: Str) {
  options = copy @settings[at].options
  if options.any(option => unicode.name_key(option.label) == unicode.name_key(label)) { return }

  word = unused_word(label, options.map(option => option.word))
  @settings[at].options.push(Option { id: @next_id, label, word })
  @next_id += 1
}

fn Kit.relabel_option(edit self, at: Int, id: OptionId, label: Str) {
  options = copy @settings[at].options
  index = options.find_where(option => option.id == id) else return
  taken = options.filter(option => option.id != id).map(option => option.word)
  @settings[at].options[index] = Option { id, label, word: unused_word(label, taken) }
}

fn Kit.remove_option(edit self, at: Int, id: OptionId) {
  index = @settings[at].options.find_where(option => option.id == id) else return
  @settings[at].options.remove(index)
}

// A rule that has lost a whole condition goes too. Without that condition it would rule out shots
// that she never called impossible.
fn Kit.tidy_rules(edit self) {
  known = @settings.flat_map(setting => setting.options.map(option => option.id))
  @rules = @rules
    .map(rule => Rule { conditions: rule.conditions.map(ids => ids.filter(id => known.has(id))) })
    .filter(rule => rule.conditions.all(ids => not ids.is_empty()))
}

// Adds a rule that has the ticked options, in place of `replaced` if the kit has that.
pub fn Kit.put_rule(edit self, ticked: [OptionId], replaced: Rule? = none) {
  rule = @rule_of(ticked)
  if rule.conditions.is_empty() { return }

  match @rules.find_where(other => replaced == other) {
    some(at) if not @rules.has(rule) => @rules[at] = rule
    some(at) if @rules[at] != rule => _ = @rules.remove(at)
    none if not @rules.has(rule) => @rules.push(rule)
    else => {}
  }
}

pub fn Kit.rule_of(self, ticked: [OptionId]) -> Rule {
  by_setting = @settings.map(setting => {
    setting.options.map(option => option.id).filter(id => ticked.has(id))
  })

  Rule { conditions: by_setting.filter(ids => not ids.is_empty()) }
}
