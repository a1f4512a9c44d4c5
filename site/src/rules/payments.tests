import ./book { Book }
import ./changes { changed }
import ./creek { ash, bell, creek, day, payment }
import ./meanwhile { changed_since }
import ./records { Hauler, HaulerId, Payment, PaymentId }
import ./repeats { payments_to_query }

const today = day("2026-08-10")

fn paid(book: Book, it: Payment) -> Book { changed(book, :put_payment(it, today)) }

test "a payment can be recorded, corrected and deleted, but not dated after today" {
  book = paid(creek(), payment(1, "2026-08-10", ash, 100))
  corrected = payment(1, "2026-08-09", bell, 90)
  expect paid(book, corrected).records.payments == [corrected]
  expect paid(book, payment(1, "2026-08-11", ash, 100)) fails :future_payment
  expect changed(book, :remove_payment(PaymentId(1))) == creek()
}

test "a hauler who has only a payment can't be deleted" {
  dale = HaulerId(9)
  book = changed(creek(), :put_hauler(Hauler { id: dale, name: "Dale" }))
  expect changed(book, :remove_hauler(dale)) succeeds
  expect changed(
    paid(book, payment(1, "2026-08-01", dale, 5)),
    :remove_hauler(dale),
  ) fails :missing_hauler
}

test "a closed payment can't be edited, redated or deleted" {
  sent = payment(1, "2026-06-30", ash, 100)
  book = changed(paid(creek(), sent), :close_period(sent.date, today))
  expect paid(book, Payment { ..sent, reference: "Check 7" }) fails :closed(_)
  expect paid(book, Payment { ..sent, date: today }) fails :closed(_)
  expect changed(book, :remove_payment(sent.id)) fails :closed(_)
}

test "a payment that another tab has corrected isn't saved over or deleted" {
  first = payment(1, "2026-08-01", ash, 100)
  seen = paid(creek(), first)
  now = paid(seen, Payment { ..first, amount: 110 })
  expect changed_since(seen, now, :put_payment(first, today)) fails :changed_meanwhile
  expect changed_since(seen, now, :remove_payment(first.id)) fails :changed_meanwhile
}

test "a payment is queried if it has another's hauler, direction, amount and date" {
  first = payment(1, "2026-08-01", ash, 100)
  again = Payment { ..first, id: PaymentId(2), reference: "Check 8" }
  expect payments_to_query([first], again) == [first]
  for other in [
    Payment { ..again, hauler: bell },
    Payment { ..again, direction: :refund },
    Payment { ..again, amount: 100.01 },
    Payment { ..again, date: day("2026-08-02") },
  ] {
    expect payments_to_query([first], other).is_empty()
    expect payments_to_query([first, other], again) == [first]
  }

  expect payments_to_query([first, again], Payment { ..again, reference: "Check 9" }).is_empty()
}
