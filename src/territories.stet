// Countries, and sets of them such as "US CA" or "WORLD except US CA".

// ISO 3166-1, and XK for Kosovo. Any other code is refused, since "WORLD except UK" would
// otherwise include Britain without a word.
const code_rows = """
  AD AE AF AG AI AL AM AO AQ AR AS AT AU AW AX AZ BA BB BD BE BF BG BH BI BJ
  BL BM BN BO BQ BR BS BT BV BW BY BZ CA CC CD CF CG CH CI CK CL CM CN CO CR
  CU CV CW CX CY CZ DE DJ DK DM DO DZ EC EE EG EH ER ES ET FI FJ FK FM FO FR
  GA GB GD GE GF GG GH GI GL GM GN GP GQ GR GS GT GU GW GY HK HM HN HR HT HU
  ID IE IL IM IN IO IQ IR IS IT JE JM JO JP KE KG KH KI KM KN KP KR KW KY KZ
  LA LB LC LI LK LR LS LT LU LV LY MA MC MD ME MF MG MH MK ML MM MN MO MP MQ
  MR MS MT MU MV MW MX MY MZ NA NC NE NF NG NI NL NO NP NR NU NZ OM PA PE PF
  PG PH PK PL PM PN PR PS PT PW PY QA RE RO RS RU RW SA SB SC SD SE SG SH SI
  SJ SK SL SM SN SO SR SS ST SV SX SY SZ TC TD TF TG TH TJ TK TL TM TN TO TR
  TT TV TW TZ UA UG UM US UY UZ VA VC VE VG VI VN VU WF WS XK YE YT ZA ZM ZW
  """

const country_count = 250
const codes: List<Text> = code_rows.words().map(code => Text(code))
const countries: List<Country> = List.filled_by(country_count, index => Country { index })
const by_code: Map<Text, Country> = Map.of(countries, country => (country.text(), country))

type CountryIndex = Int where 0 <= it < country_count

pub type Country { index: CountryIndex }

pub Country is Shown, FromText {
  misfit = "must be a country's two-letter ISO code, such as GB"

  fn text(self) -> Text { codes[@index] }
  fn read(text: Str) -> Country? { by_code.get(text.upper_ascii()) }
}

// One bit for each country.
pub type Territories { words: [u64; 4] = [0; 4] }

pub Territories is Ordered

pub const world: Territories = Territories.of(countries)

claim every country: Country { world.has(country) }

pub fn Territories.of(members: [Country]) -> Territories {
  claim every country: Country { result.has(country) == members.has(country) }

  var set = Territories {}
  for member in members { set.add(member) }

  set
}

fn Territories.add(edit self, member: Country) {
  claim every country: Country {
    @has(country) == ((old self).has(country) or country == member)
  }

  @words[member.index / 64] |= u64(1) << (member.index % 64)
}

pub fn Territories.has(self, country: Country) -> Bool {
  ((@words[country.index / 64] >> (country.index % 64)) & 1) == 1
}

pub fn Territories.is_empty(self) -> Bool {
  claim every country: Country {
    if @has(country) { not result }
  }

  self == Territories {}
}

pub fn Territories.union(self, other: Territories) -> Territories {
  claim every country: Country { result.has(country) == (@has(country) or other.has(country)) }

  var set = self
  for at in 0..4 { set.words[at] |= other.words[at] }
  set
}

pub fn Territories.intersection(self, other: Territories) -> Territories {
  claim every country: Country {
    result.has(country) == (@has(country) and other.has(country))
  }

  var set = self
  for at in 0..4 { set.words[at] &= other.words[at] }
  set
}

pub fn Territories.without(self, other: Territories) -> Territories {
  claim every country: Country {
    result.has(country) == (@has(country) and not other.has(country))
  }

  var set = self
  for at in 0..4 { set.words[at] &= ~other.words[at] }
  set
}

pub fn Territories.overlaps(self, other: Territories) -> Bool {
  claim every country: Country {
    if @has(country) and other.has(country) { result }
  }

  var common: u64 = 0
  for at in 0..4 { common |= @words[at] & other.words[at] }
  common != 0
}

pub fn Territories.first(self) -> Country? {
  claim if result is some(country) { @has(country) }

  at = try @words.find_where(word => word != 0)
  Country { index: at * 64 + @words[at].trailing_zeros() }
}

// Returns the countries in alphabetical order.
pub fn Territories.members(self) -> List<Country> {
  var members = List<Country>()
  for at, word in @words {
    var left = word
    while left != 0 {
      members.push(Country { index: at * 64 + left.trailing_zeros() })
      left &= left - 1
    }
  }

  members
}

pub Territories is Shown, FromText {
  misfit = "must be two-letter ISO country codes, as in US CA, WORLD or WORLD except GB IE"

  // Lists the countries that are in the set, or those that are left out if they're fewer.
  fn text(self) -> Text {
    if self == world { return "WORLD" }
    members = @members()
    if members.size * 2 <= country_count { return join_codes(members) }
    "WORLD except {join_codes(world.without(self).members())}"
  }

  fn read(text: Str) -> Territories? {
    read_words(text.upper_ascii().replace(",", " ").words().list())
  }
}

fn join_codes(members: [Country]) -> Text { members.map(country => country.text()).join(" ") }

spec fn is_listed(country: Country, words: [Str]) -> Bool {
  any word in words { by_code.get(word) == country }
}

fn read_words(words: [Str]) -> Territories? {
  // A cell has the countries that it lists, or after WORLD, all those that it doesn't list.
  claim if result is some(set) {
    every country: Country {
      if words.size == 1 and words[0] == "WORLD" {
        set.has(country)
      } else if words.size > 2 and words[0] == "WORLD" and words[1] == "EXCEPT" {
        set.has(country) != is_listed(country, words[2..])
      } else {
        set.has(country) == is_listed(country, words)
      }
    }
  }

  set = match words {
    ["WORLD"] => world
    ["WORLD", "EXCEPT", _, ..] => world.without(try read_codes(words[2..]))
    else => try read_codes(words)
  }

  if set.is_empty() { none } else { set }
}

fn read_codes(words: [Str]) -> Territories? {
  claim if result is some(set) {
    every country: Country { set.has(country) == is_listed(country, words) }
  }

  var members = List<Country>()
  for word in words { members.push(try by_code.get(word)) }
  Territories.of(members)
}
