// What the old program expects: its kinds of record, and the fields of each.
import ./card { Card }
import ./choices { Column }

// The CSV column that says which kind of record a row is.
pub const kind_column = "record"

pub type Content =
  | literal(Text)  // The same characters in every record.
  | text(Side)
  | integer(Column)  // A bus number or a code, which is never rounded.
  | number(Column)

pub type Side = left | right

// `name` is the CSV column that fills it. A literal has none.
pub data Field { name: Text, content: Content }

// The indexes of numeric fields whose values have to be in this order.
pub data Chain { fields: List<Size> }

// The card has a span for each field, in the same order. No field is in two chains.
pub data Kind { name: Text, card: Card, fields: List<Field>, chains: List<Chain> = [] }
  where fields.size == card.spans.size

pub data Layout { kinds: List<Kind> }

pub fn Field.column(self) -> read Column? {
  match @content {
    :integer(column) | :number(column) => column
    :literal(_) | :text(_) => none
  }
}

pub fn Kind.chain_of(self, field: Size) -> read Chain? {
  @chains.first_where(chain => chain.fields.has(field))
}

// Only these characters take exactly one byte and one column.
pub fn is_printable_ascii(text: Str) -> Bool { text.bytes.all(byte => byte is ' '..='~') }

// The CSV columns that a record of this kind needs.
pub fn Kind.sources(self) -> List<Text> {
  @fields.filter(field => field.content is not :literal(_)).map(field => field.name)
}
