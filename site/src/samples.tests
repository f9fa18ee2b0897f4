// Small kits that the tests share, most of them for generated tests.
import ./example { add, ids_of }
import ./kit { Kit }
import ./names { Naming }
import ./switches { Setup }

pub type Few = Int where 1 <= it <= 4
pub type Pick = Int where 0 <= it <= 15
pub type Slowness = Int where 0 <= it <= 100
pub data Shape { size: Few, seconds: Slowness, starts_on: Pick }

// A kit of one to four settings. Each ban is a rule about two options, counted across the kit.
pub data Sample { first: Shape, others: List<Shape>, bans: List<(Pick, Pick)> }

fn Sample.shapes(self) -> List<Shape> { [@first] + @others.first_items(3).list() }

pub fn Sample.kit(self) -> Kit {
  var kit = Kit()
  for at, shape in @shapes() {
    add(edit kit, "Setting {at}", shape.seconds, number_labels(shape.size))
  }

  ids = kit.settings.flat_map(setting => setting.options.map(option => option.id))
  for (a, b) in @bans.first_items(3) { kit.put_rule([ids[a % ids.size], ids[b % ids.size]]) }
  kit
}

// Some of the settings are left unknown.
pub fn Sample.setup(self) -> Setup {
  var setup = Setup()
  for at, setting in @kit().settings {
    if setting.options.get(@shapes()[at].starts_on % 5) is some(option) {
      setup[setting.id] = option.id
    }
  }

  setup
}

pub fn number_labels(count: Int) -> List<Text> { List.filled_by(count, n => "{n}") }

// Grid and Labels share their words, so one name is easily taken for another.
pub fn grid_kit(grid: List<Text> = ["Off", "On"], labels: List<Text> = ["Off", "On"]) -> Kit {
  var kit = Kit()
  add(edit kit, "Grid", 2, grid)
  add(edit kit, "Labels", 30, labels)
  kit
}

// Each option that has one of these labels is its setting's usual one.
pub fn with_usual(kit: Kit, labels: List<Text>, prefix: Str = "Shop") -> Naming {
  Naming { prefix, usual: ids_of(kit, labels) }
}

// `front` is the setting that comes first in a name. Some settings get no usual option.
pub data Style { has_prefix: Bool, front: Pick, usual: (Pick, Pick, Pick, Pick) }

pub fn Style.naming(self, kit: Kit) -> Naming {
  order = [kit.settings[@front % kit.settings.size].id]
  var naming = Naming { prefix: if @has_prefix { "Shop" } else { "" }, order }
  picks = [@usual.0, @usual.1, @usual.2, @usual.3]
  for at, setting in kit.settings {
    naming.set_usual(setting, setting.options.get(picks[at] % (setting.options.size + 1))?.id)
  }

  naming
}

pub fn without_rules(kit: Kit) -> Kit {
  var unruled = copy kit
  for rule in kit.rules { unruled.remove_rule(rule) }
  unruled
}
