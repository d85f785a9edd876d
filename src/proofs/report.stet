// Lemmas that lead from the losses to the warnings.
part of report

spec fn is_told(warnings: [Warning], kind: Kind, record: Record, loss: Loss) -> Bool {
  if loss.cause is :became_zero or loss.error.exact().abs() > loss.given.exact().abs() {
    kind.fields.get(loss.field) is some(field) and any warning in warnings {
      warning.line == record.line and warning.name == field.name and warning.loss == loss
    }
  } else {
    true
  }
}

proof fn losses_are_told(
  warnings: [Warning],
  found: [Loss],
  at: Int,
  plan: Layout,
  given: [Record],
  lines: [Line],
) {
  require losses.are_of_record(found, at, plan, given, lines)
  require given.get(at) is some(record)
    and plan.kinds.get(record.kind) is some(kind)
    and every loss in found { is_told(warnings, kind, record, loss) }
  claim are_enough_for(warnings, at, plan, given, lines)

  unfold losses.are_of_record(found, at, plan, given, lines)
  unfold are_enough_for(warnings, at, plan, given, lines)
}

proof fn still_enough(
  warnings: [Warning],
  more: [Warning],
  at: Int,
  plan: Layout,
  given: [Record],
  lines: [Line],
) {
  require are_enough_for(warnings, at, plan, given, lines),
    every warning in warnings { more.has(warning) }
  claim are_enough_for(more, at, plan, given, lines)

  unfold are_enough_for(warnings, at, plan, given, lines)
  unfold are_enough_for(more, at, plan, given, lines)
}
