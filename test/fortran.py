# Describes numeric fields, and reads them as Fortran would, in exact fractions. This judges the
# program, so it shares nothing with it.
import collections, functools, itertools, re
from fractions import Fraction

FORMS = {"En": r"E([+-]?\d{1,3})", "D+n": r"D([+-]\d{1,3})", "+n": r"([+-]\d{1,3})", "Enn": r"E([+-]?\d\d)"}

# A numeric field. `point` is optional, required or never, and `forms` is a tuple of FORMS' names.
Field = collections.namedtuple("Field", "width implied point leading_zero forms")


def read(field, text):
    """Returns the value of a spelling, or None if it's illegal."""
    sign, whole, dot, fraction, rest = re.fullmatch(r" *([+-]?)(\d*)(\.?)(\d*)(.*)", text).groups()
    exponents = [re.fullmatch(FORMS[form], rest) for form in field.forms]
    if not whole + fraction or (rest and not any(exponents)):
        return None
    if field.point == ("never" if dot else "required") or (field.leading_zero and dot and not whole):
        return None
    exponent = next((int(found[1]) for found in exponents if found), 0)
    return int(sign + whole + fraction) * Fraction(10) ** (exponent - (len(fraction) if dot else field.implied))


@functools.lru_cache(None)
def every_value(field):
    texts = ("".join(text) for text in itertools.product(" 0123456789.+-ED", repeat=field.width))
    return sorted({read(field, text) for text in texts} - {None})


def split_line(fields, line):
    """Returns the text of each of these fields, by name, and the rest of the line."""
    texts = {}
    for name, field in fields.items():
        texts[name], line = line[: field.width], line[field.width :]
    return texts, line


def record_text(kind, fields, rules, options=lambda name: "", blanks=0):
    """Returns the layout of a record that has these fields side by side, and then some blanks."""
    lines, start = [f"record {kind} width={sum(field.width for field in fields.values()) + blanks}"], 1
    for name, field in fields.items():
        line = f"number {name} {start}-{start + field.width - 1} implied={field.implied} point={field.point}"
        line += " leading-zero" * field.leading_zero + (f" exponent={','.join(field.forms)}" if field.forms else "")
        lines.append(line + options(name))
        start += field.width
    return "".join(f"{line}\n" for line in lines + rules)
