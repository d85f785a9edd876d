// What the old program expects: its kinds of record, and the fields of each.
import ./card { Card }
import ./choices { Column }
import ./ids { IdSet }
import ./number { Number }

// The CSV column that says which kind of record a row is.
pub const kind_column = "record"

pub type Content =
  | literal(Text)  // The same characters in every record.
  | text(Side)
  | integer(Column)  // A bus number or a code, which is never rounded.
  | number(Column)

pub type Side = left | right

pub fn Side.pad(self, text: Str, width: Int) -> Text {
  if self is :left { text.pad_end(width) } else { text.pad_start(width) }
}

// `name` is the CSV column that fills it. A literal has none. If it holds identifiers, which only a
// text or an integer does, `set` is the name of their set.
pub data Field { name: Text, content: Content, set: Text? = none }

// The indexes of numeric fields whose values have to be in this order.
pub data Chain { fields: List<Size> }

// What a group has to add up to, and how far from that the model's own values may be.
pub data Total { value: Number, tolerance: Number }

// These number fields are added up over the records that agree in the CSV columns `by`, or within
// each record if that's none. With no declared total, a group keeps the one that it has.
pub data Sum { fields: List<Size>, by: List<Text>?, total: Total? }

// The card has a span for each field, in the same order. No field is in two chains or two sums.
pub data Kind {
  name: Text,
  card: Card,
  fields: List<Field>,
  chains: List<Chain> = [],
  sums: List<Sum> = [],
} where fields.size == card.spans.size

pub data Layout { kinds: List<Kind> }

pub fn Layout.has_ids(self) -> Bool {
  @kinds.any(kind => kind.fields.any(field => field.set is not none))
}

// The sets that the fields name, in order of name.
pub fn Layout.sets(self) -> List<IdSet> {
  var found = Map<Text, IdSet>()
  for kind in @kinds {
    for at, field in kind.fields {
      name = field.set else continue
      room = kind.card.spans[at].width()
      is_numeric = field.content is :integer(_)
      edit set = found.get_or_insert(name, IdSet { name, is_numeric, room })
      set.room = min(set.room, room)
    }
  }

  found.values().sorted_by(set => set.name[..])
}

pub fn Field.column(self) -> read Column? {
  match @content {
    :integer(column) | :number(column) => column
    :literal(_) | :text(_) => none
  }
}

pub fn Kind.has_rounding(self) -> Bool {
  @fields.any(field => field.content is :number(column) and column.rounding is not :closest)
}

pub fn Kind.chain_of(self, field: Size) -> read Chain? {
  @chains.first_where(chain => chain.fields.has(field))
}

// The fields of the chain that this one is in, or else just this one.
pub fn Kind.field_and_limits(self, field: Size) -> List<Size> {
  if @chain_of(field) is some(chain) { copy chain.fields } else { [field] }
}

// Returns the index of the sum that the field is in.
pub fn Kind.sum_of(self, field: Size) -> Size? { @sums.find_where(sum => sum.fields.has(field)) }

// Only these characters take exactly one byte and one column.
pub fn is_printable_ascii(text: Str) -> Bool { text.bytes.all(byte => byte is ' '..='~') }

// The CSV columns that a record of this kind needs.
pub fn Kind.sources(self) -> List<Text> {
  var names = @fields.filter(field => field.content is not :literal(_)).map(field => field.name)
  for sum in @sums {
    for name in sum.by else [] { names.push_unique(name) }
  }

  names
}
