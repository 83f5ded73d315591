// Writes a report for people to read.
import printf
import unicode { Align }
import ./bands { Working }
import ./corrections { Correction }
import ./money { Money }
import ./revised_pay { RevisedPayment }
import ./settlement { Settlement }
import ./thresholds { Finding, Threshold }
import ./warnings { Warning }
import ../work_location { Report }

pub fn text(report: Report) -> Text {
  var sections: List<Text> = [
    section("Thresholds", report.findings.map(finding_lines).join("")),
    section("Payments", payment_table(report.payments)),
    section("Corrections", correction_table(report.corrections)),
    section("Settlement", settlement_table(report.settlement)),
  ]

  if not report.bands.is_empty() {
    sections.insert(2, section("Bands", band_table(report.bands)))
  }

  if not report.warnings.is_empty() {
    sections.insert(0, section("Warnings", report.warnings.map(warning_lines).join("")))
  }

  sections.join("\n")
}

fn section(title: Str, body: Str) -> Text {
  if body.is_empty() { return "{title}\n  none\n" }
  "{title}\n" + body.lines().map(line => "  {line}\n").join("")
}

fn warning_lines(warning: Warning) -> Text {
  (fact, advice): (Text, Text) = match warning {
    :earlier_history_needed(about) => (
      "Earlier travel could make {workdays(about.workdays)} in {about.jurisdiction} taxable.",
      "Supply the calendar from {about.windows_begin}.",
    )
    :later_travel_could_reach_back(about) => (
      "Later travel could make {workdays(about.workdays)} in {about.jurisdiction} taxable.",
      "Supply the calendar through {about.windows_end}, once that travel is known.",
    )
    :salary_missing(about) => (
      "No salary covers {workdays(about.workdays)} in {about.jurisdiction},"
        + " from {about.first} to {about.last}.",
      "Supply the missing payslips, or check the earning periods.",
    )
    :no_workdays(about) => (
      "Payment {about.id} stays at home: the employee was abroad in its period,"
        + " but had no workdays.",
      "Check the workweek and the days off.",
    )
    :withheld_more_than_gross(about) => (
      "Payment {about.id} has {written(about.withheld)} withheld"
        + " on a gross of {written(about.gross)}.",
      "Check its recorded withholding against the payslip.",
    )
    :year_pay_missing(about) => (
      "The home's bands may be missing pay for tax year {about.tax_year}:"
        + " no salary covers {about.first}.",
      "Supply the missing payslips, or the home's other pay for that year, even if it's 0.",
    )
    :employer_payment_unknown(about) => (
      "The payslips already record {about.jurisdiction},"
        + " so the employer may have paid under an earlier correction.",
      "Supply what the employer has already borne as employer_already_paid, or 0 if nothing.",
    )
  }

  "{printf.replace_control_chars(fact)}\n  {advice}\n"
}

fn workdays(count: Int) -> Text { count.with_noun("workday", "workdays") }

fn finding_lines(finding: Finding) -> Text {
  name = printf.replace_control_chars("{finding.jurisdiction}, {finding.threshold.name}")
  "{name}: {rule(finding.threshold)}\n"
    + "  highest count {finding.most_days}, in {finding.busiest_window}\n"
    + "  {verdict(finding)}\n"
}

fn rule(threshold: Threshold) -> Text {
  days = match threshold.counts {
    :presence => threshold.more_than.with_noun("day present", "days present")
    :workdays => workdays(threshold.more_than)
  }

  window = match threshold.window {
    :calendar_year => "a calendar year"
    :tax_year => "a tax year"
    :rolling_days(length) => "any {length}-day period"
    :rolling_months(length) => "any {length}-month period"
  }

  "more than {days} in {window}"
}

fn verdict(finding: Finding) -> Text {
  crossed_on = finding.crossed_on else return "not crossed"
  taxed_from = finding.taxed_from else return "crossed on {crossed_on}, but no workday is taxed"
  "crossed on {crossed_on}, and work is taxed from {taxed_from}"
}

fn payment_table(payments: [RevisedPayment]) -> Text {
  var rows = List<List<Text>>()
  for payment in payments {
    for at, share in payment.shares {
      label: Text = if at == 0 { payment.id } else { "" }
      charge = share.charge
      amounts = cells([share.amount, charge.host_tax, charge.home_tax, charge.credit])
      rows.push([label, share.jurisdiction, "{share.workdays}"] + amounts)
    }
  }

  titled(["payment", "place", "workdays", "share", "host tax", "home tax", "credit"], rows)
}

fn band_table(workings: [Working]) -> Text {
  var rows = List<List<Text>>()
  for working in workings {
    label: List<Text> = [
      working.id,
      working.jurisdiction,
      "{working.tax_year}",
      written(working.total_before),
    ]
    if working.parts.is_empty() { rows.push(label + cells([0])) }
    for at, part in working.parts {
      start = if at == 0 { label } else { List<Text>.filled(label.size, "") }
      rows.push(start + [written(part.pay), "{part.percent.text().without_trailing_zeros()}%"])
    }
  }

  titled(["payment", "place", "tax year", "total before", "pay", "taxed at"], rows)
}

fn correction_table(corrections: [Correction]) -> Text {
  rows = corrections.map(row => {
    [row.jurisdiction, "{row.tax_year}"]
      + cells([row.recorded_pay, row.corrected_pay, row.withheld, row.due, row.change])
  })

  titled(["place", "tax year", "recorded pay", "corrected pay", "withheld", "due", "change"], rows)
}

fn settlement_table(settlement: Settlement) -> Text {
  lines: List<(Text, Money)> = [
    ("withholding now due", settlement.totals.due),
    ("had the employee stayed at home", settlement.totals.stay_at_home),
    ("extra cost", settlement.extra_cost),
    ("  borne by the employee", settlement.borne_by.employee),
    ("  borne by the employer", settlement.borne_by.employer),
    ("already withheld", settlement.totals.withheld),
    ("  paid by the employer", settlement.employer_already_paid),
    ("the employee owes", settlement.employee_owes),
    ("the employer owes", settlement.employer_owes),
  ]

  unicode.format_table(lines.map(((label, amount)) => [label] + cells([amount])), [:left, :right])
}

// The first two columns are names, and the rest are numbers.
fn titled(titles: List<Text>, rows: List<List<Text>>) -> Text {
  if rows.is_empty() { return "" }
  alignments = List.filled_by(titles.size, at => if at < 2 { Align.left } else { Align.right })
  unicode.format_table([titles] + rows, alignments)
}

fn cells(amounts: [Money]) -> List<Text> { amounts.map(written) }

fn written(amount: Money) -> Text { amount.text().with_commas() }
