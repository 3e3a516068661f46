// A month's payroll as a CSV file.
import browser
import csv
import messages
import ../../src/payroll { Payroll, Payslip }

table Say         | text: Literal? {
  worker          | `Assembler`
  email           | `Email`
  days            | `Days`
  units           | `Units`
  extra           | `Extra for learning`
  pay             | `Accepted pay`
  brought_forward | `Brought forward`
  to_pay          | `To pay`
}

Say is translated

// The file has only accepted work, since it's what people are paid from.
pub fn download_payroll(pay: Payroll) {
  var file = csv.Writer.for_people(',', [:words, :words])
  file.write_row([
    say(:worker), say(:email), say(:days), say(:units), say(:extra), say(:pay),
    say(:brought_forward), say(:to_pay),
  ])
  for Payslip { worker, email, totals, balance, .. } in pay.payslips {
    file.write_row([
      worker,
      email,
      "{totals.days}",
      "{totals.units}",
      "{totals.extra}",
      "{totals.pay}",
      "{balance.brought_forward}",
      "{balance.to_pay}",
    ])
  }

  // Excel needs the byte-order mark to read Chinese names.
  Files.download(File(["\u{feff}{file.take_text()}"], "payroll-{pay.month}.csv"))
}
