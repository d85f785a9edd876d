import ./samples { forms }

test "fields are put in the order of their columns, with their options" {
  text = """
    # Branches, and the card that ends them.
    record line width=30
      number x 21-26 implied=5 point=never leading-zero exponent=En,+n allow-zero  # reactance
      literal 1-2 L
      text "bus name" 7-14 right
      integer circuit 16

    record end width=4
      literal 1-4 " -99"
    """
  [line, end] = parse(text).kinds else panic("expected two kinds")
  expect line.fields.map(field => field.name) == ["", "bus name", "circuit", "x"]
  expect line.card.spans.map(span => (span.start, span.end))
    == [(0, 2), (6, 14), (15, 16), (20, 26)]
  expect line.fields[0].content is :literal("L ") and line.fields[1].content is :text(:right)
  expect end.card.width == 4 and end.fields[0].content is :literal(" -99")

  x = try line.fields[3].column()
  expect x.allows_zero and not x.allows_clamp
  expect x.notation == Notation {
    width: 6,
    implied: 5,
    point: :never_written,
    needs_leading_zero: true,
    exponents: forms("En +n"),
  }
}

fn refusal(text: Str) -> Text {
  _ = parse(text) catch problem { return "{problem.line}: {problem.message}" }
  "accepted"
}

test refusal {
  "# nothing"                          => "1: the layout has no `record`"
  "text a 1"                           => "1: a layout begins with `record`"
  "record"                             => "1: `record` needs a name"
  "record a width=0"                   => "1: `record` needs a name and width=N, from 1 to 32760"
  "record a width=1\nrecord a width=2" => "2: there's already a record called `a`"
}

// The body of a record of 20 columns begins on line 2.
fn field_refusal(body: Str) -> Text { refusal("record r width=20\n{body}") }

test field_refusal {
  "real a 1-5"                     => "2: there's no statement called `real`"
  "text a"                         => "2: `text` needs its columns"
  "text 'a 1-5"                    => "2: a quote isn't closed"
  "text record 1-5"                => "2: a field can't be called `record`"
  "text a 5-1"                     => "2: columns are written as 7 or 7-12, from 1 to 32760"
  "text a 0-1"                     => "2: columns are written as 7 or 7-12, from 1 to 32760"
  "text a 16-21"                   => "2: the field ends past the record's 20 columns"
  "text a 5-9\ntext b 1-5"         => "2: the field overlaps the one on line 3"
  "text a 1\ntext a 2"             => "3: there's already a field called `a`"
  "literal 1-2 abc"                => "2: the text has to be printable ASCII that fits its columns"
  "number a 1-5 implied=-1"        => "2: `implied` is a count of decimals, from 0 to 999"
  "number a 1-5 implied=two"       => "2: `implied` is a count of decimals, from 0 to 999"
  "number a 1-5 point=yes"         => "2: `point` is optional, required or never"
  "number a 1-5 exponent=E"        => "2: `E` isn't an exponent form, such as En, D+nn or +n"
  "number a 1-5 allow-zeros"       => "2: `number` has an unknown or repeated `allow-zeros`"
  "number a 1-5 round=nearest"     => "2: `round` is up or down"
  "number a 1-5 round=closest"     => "2: `round` is up or down"
  "number a 1-5 round="            => "2: `round` is up or down"
  "number a 1 round=up round=down" => "2: `number` has an unknown or repeated `round=down`"
  "integer a 1-5 round=up"         => "2: `integer` has an unknown or repeated `round=up`"
  "text a 1-5 round=down"          => "2: `text` has an unknown or repeated `round=down`"
  "literal 1-2 L round=up"         => "2: `literal` has an unknown or repeated `round=up`"
  "number a 1 point=required"      => "2: there's no room for a digit"
}

// The rules of a record with these fields begin on line 7.
fn rule_refusal(rules: Str) -> Text {
  field_refusal(
    "number a 1-4\nnumber b 5-8\nnumber c 9-12 allow-clamp\ninteger i 13\ntext t 14\n{rules}"
  )
}

test rule_refusal {
  "limits i c a"                            => "accepted"
  "sum a b total=0 within=1e-9\nlimits a c" => "accepted"
  "sum a"                                   => "7: `sum` needs two or more fields, or one and by=COLUMN or by=*"
  "sum a b total=one"                       => "7: total: `one` isn't a number"
  "sum a b within=1"                        => "7: `within` needs a `total`, and can't be negative"
  "sum a i"                                 => "7: `i` can't be in this sum, as an integer is never adjusted"
  "sum a b\nsum a by=*"                     => "8: `a` can't be in this sum, as it's already in another"
  "sum a b\nlimits a b"                     => "7: `a` can't be in this sum, as it's a limit of another of its fields"
  "sum a c"                                 => "7: `c` can't be in this sum, as the others would have to make up what it loses by clamping"
  "limits a"                                => "7: `limits` needs two or more fields, with the lowest first"
  "limits a t"                              => "7: `r` has no numeric field called `t`"
  "limits a b a"                            => "7: `a` is listed twice"
  "limits a b\nlimits b c"                  => "8: `b` is already in a `limits` line, so list the whole chain there"
}

test "a set's room is its narrowest field's, in any kind of record" {
  plan = parse("""
    record a width=20
      text name 1-8 right ids=names
      integer bus 9-14 ids=bus
      integer code 15
    record b width=20
      integer from 1-4 "ids= bus"
      integer to 5-9 ids=bus
    """)
  expect plan.has_ids() and not parse("record a width=1\ninteger bus 1").has_ids()
  expect plan.sets().map(set => "{set.name} {set.is_numeric} {set.room}")
    == ["bus true 4", "names false 8"]
}

// These lines begin on line 3.
fn set_refusal(lines: Str) -> Text { field_refusal("integer bus 1-4 ids=s\n{lines}") }

test set_refusal {
  "text t 5 ids=S"                   => "accepted"
  "text t 5 ids=s"                   => "3: `t` would mix integers and text in its set"
  "record q width=1\ntext t 1 ids=s" => "4: `t` would mix integers and text in its set"
  "number x 5\nlimits x bus"         => "4: `bus` has `ids`, so it can't be in a `limits` line"
  "number x 5 ids=s"                 => "3: `number` has an unknown or repeated `ids=s`"
  "text t 5 ids="                    => "3: `ids` needs the name of a set"
}
