// A short way to write outlines in tests. Lines are separated by `;`, and a dot stands for a level
// of nesting. "A 10; .B 5 in & C 2 exact; ..Goods" has the tax A over the taxes B and C, which
// share a base. B is self-inclusive, and C isn't rounded. In "A 10 +40 -20 <B", A has a margin of
// 40% and a reduction of 20%, and deducts B.
import ./numbers { Rate, read_rate, show_rate }
import ./outline { Line, Mark, Outline, Tax }
import ./workbook { State, Workbook }

// A small outline with a charge at each depth.
pub const nested = "A 10; .B 20 in; ..Goods; .Discount; Freight"

fn after_sign(sketch: Str, sign: Str) -> Text? {
  word = try sketch.words().first_where(word => word.starts_with(sign))
  word[sign.size..]
}

fn read_tax(sketch: Str) -> Tax {
  words = sketch.words().list()
  Tax {
    name: words[0],
    rate: read_rate(words[1]) else panic("{words[1]} isn't a rate"),
    is_self_inclusive: words.has("in"),
    mark: Mark.from_name(words[words.size - 1]) else :half_up,
    margin: read_rate(after_sign(sketch, "+") else ""),
    reduction: read_rate(after_sign(sketch, "-") else ""),
    less: after_sign(sketch, "<"),
  }
}

pub fn lines_of(sketch: Str) -> List<Line> {
  if sketch.is_empty() { return [] }
  sketch.split(';').map(part => {
    depth = part.trim().bytes.skip(0, ".")
    text = part.trim()[depth..]
    Line {
      depth,
      entry: if text.has(' ') { :taxes(text.split('&').map(read_tax)) } else { :charge(text) },
    }
  })
}

pub fn outline_of(sketch: Str) -> Outline { Outline.of(lines_of(sketch)) }

fn number(rate: Rate) -> Text { show_rate(rate).trim_suffix("%") }

fn tax_sketch(tax: Tax) -> Text {
  inclusive = if tax.is_self_inclusive { " in" } else { "" }
  mark = if tax.mark is :half_up { "" } else { " {tax.mark.name}" }
  margin = tax.margin.map(rate => " +{number(rate)}") else ""
  reduction = tax.reduction.map(rate => " -{number(rate)}") else ""
  less = tax.less.map(name => " <{name}") else ""
  "{tax.name} {number(tax.rate)}{inclusive}{margin}{reduction}{less}{mark}"
}

pub fn sketch_of(arrangement: Outline) -> Text {
  arrangement.lines
    .map(
      line => ".".repeat(line.depth) + match line.entry {
        :charge(name) => Text(name)
        :taxes(taxes) => taxes.map(tax_sketch).join(" & ")
      }
    )
    .join("; ")
}

// The starter's charges and sample invoice, under this outline.
pub fn workbook_of(sketch: Str) -> Workbook {
  Workbook.starter().with_state(0, State { name: "São Paulo", outline: outline_of(sketch) })
}
