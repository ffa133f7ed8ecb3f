// The cook's choices. She makes them for every recipe in kitchen.txt, or for one at its top.
import ./mistakes { Problem }
import ./names { Name }
import ./quantity { Kind }
import ./ratio { Ratio }
import ./rounding { Percent }
import ./sizes { Length }
import ./temperatures { Degrees }

pub table System | label: Str | length: Length | degrees: Degrees {
  cups           | "US cups"  | :inches        | :fahrenheit
  metric         | "Metric"   | :centimeters   | :celsius
  ounces         | "Ounces"   | :inches        | :fahrenheit
}

pub const default_nudge: Percent = 1000

// The weight and the volume of one egg, or of anything else that may be beaten and measured out.
pub data Beaten { grams: Ratio, milliliters: Ratio }

// A recipe's `no` keeps its eggs whole, whatever the kitchen allows.
pub type Beating = allowed(Beaten) | no

// The Maps and the Sets are keyed by `names.key`.
pub data Settings {
  tolerance: Percent? = none,
  nudge: Percent? = none,
  systems: List<System>? = none,
  tolerances: Map<Text, Percent> = Map(),
  cup_weights: Map<Text, Ratio> = Map(),  // in grams
  can_be_cut: Set<Text> = Set(),
  can_be_pinched: Set<Text> = Set(),
  beaten: Map<Text, Beating> = Map(),
}

// Reads kitchen.txt.
pub fn parse(text: Str) -> Settings {
  var settings = Settings {}, seen = Set<Text>()
  for line in mistakes.lines(text) {
    mistakes.on_line(line.number, () => {
      (key, value) = split_line(line.text, edit seen)
      settings.set(key, value)
    })
  }

  settings
}

// Splits "name: value", and refuses a name that's in `seen`.
pub fn split_line(line: Str, edit seen: Set<Text>) -> (Text, Str) {
  (name, some(value)) = line.cut(':')
    else fail Problem { message: `expected a setting, such as "tolerance: 5%"` }
  key = names.key(name)
  if seen.has(key) { fail Problem { message: "\"{key}\" is given twice" } }
  seen.add(key)
  (key, value.trim())
}

pub fn Settings.set(edit self, key: Str, value: Str) {
  if key.strip_prefix("tolerance for ") is some(name) {
    @tolerances[name] = parse_percent(value)
  } else if key.strip_prefix("cup of ") is some(name) {
    @cup_weights[name] = parse_weight(value)
  } else if key.strip_prefix("beaten ") is some(name) {
    @beaten[name] = parse_beaten(value)
  } else {
    match key {
      "tolerance" => @tolerance = parse_percent(value)
      "nudge" => @nudge = parse_percent(value)
      "systems" => @systems = parse_systems(value)
      "can be cut" => for name in value.split(',') { @can_be_cut.add(names.key(name)) }
      "can be pinched" => for name in value.split(',') { @can_be_pinched.add(names.key(name)) }
      else => fail Problem { message: "there's no setting named \"{key}\"" }
    }
  }
}

fn parse_percent(text: Str) -> Percent {
  if text.strip_suffix("%") is some(digits) and ratio.parse(digits.trim()) is some(number) {
    hundredths = number.times(Ratio(100))
    if hundredths.is_whole() and number.is_below(Ratio(100)) { return hundredths.rounded_int() }
  }

  fail Problem { message: "expected a percentage from 0% to 99.99%, such as 5%" }
}

pub fn percent_text(percent: Percent) -> Text {
  "{"{percent / 100}.{(percent % 100).zero_pad(2)}".without_trailing_zeros()}%"
}

// Reads a text that's just an amount of this kind, and isn't 0.
fn parse_amount(text: Str, kind: Kind) -> Ratio? {
  (found, rest) = try quantity.parse_start(text.trim())
  if rest.is_empty() and found.kind == kind and not found.amount.is_zero() {
    found.amount
  } else {
    none
  }
}

fn parse_weight(text: Str) -> Ratio {
  parse_amount(text, :weight) else fail Problem { message: "expected a weight, such as 125 g" }
}

fn parse_beaten(text: Str) -> Beating {
  if text.equals_no_case_ascii("no") { return :no }
  if text.cut(',') is (weight, some(volume))
      and parse_amount(weight, :weight) is some(grams)
      and parse_amount(volume, :volume) is some(milliliters) {
    return :allowed(Beaten { grams, milliliters })
  }

  fail Problem {
    message: `expected the weight and then the volume of one, such as "50 g, 3 tbsp", or "no"`,
  }
}

fn parse_systems(text: Str) -> List<System> {
  var systems = List<System>()
  for word in text.split(',') {
    system = System.from_name(names.key(word))
      else fail Problem { message: "the systems are cups, metric and ounces" }
    systems.push_unique(system)
  }

  systems
}

// What the settings say about one ingredient.
pub data Handling {
  tolerance: Percent,
  grams_per_cup: Ratio?,
  can_be_cut: Bool,
  can_be_pinched: Bool = false,
  beaten: Beaten? = none,
}

// The recipe's settings come before the kitchen's, but a tolerance that names the ingredient comes
// before any that doesn't.
pub fn handling(name: Name, own: Settings, kitchen: Settings, usual: Percent) -> Handling {
  beating = look_up(own.beaten, name) else look_up(kitchen.beaten, name)
  Handling {
    tolerance: look_up(own.tolerances, name) else look_up(kitchen.tolerances, name) else usual,
    grams_per_cup: look_up(own.cup_weights, name) else look_up(kitchen.cup_weights, name),
    can_be_cut: name.keys().any(key => own.can_be_cut.has(key) or kitchen.can_be_cut.has(key)),
    can_be_pinched: name.keys()
      .any(key => own.can_be_pinched.has(key) or kitchen.can_be_pinched.has(key)),
    beaten: if beating is some(:allowed(one)) { one } else { none },
  }
}

fn look_up<T: Copy>(map: Map<Text, T>, name: Name) -> T? {
  for key in name.keys() {
    if map.get(key) is some(value) { return value }
  }

  none
}

// The keys of the ingredients that the settings mention.
pub fn Settings.mentioned(self) -> List<Text> {
  @tolerances.keys()
    + @cup_weights.keys()
    + @can_be_cut.keys()
    + @can_be_pinched.keys()
    + @beaten.keys()
}
