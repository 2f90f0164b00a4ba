// New addresses for the example's parcel B.
import ./example { Input, example, hold, release, with_edits }
import ./orders { Address }
import ./rates { TaxRow, Zone }
import ./samples { recount, redirect, refusals }

// The only edit gives parcel B its own address with those codes. All of the US has a tax rate.
fn readdressed(region: Str, postal_code: Str) -> Input {
  var input = with_edits([])
  input.rates.tax.push(TaxRow { zone: Zone { country: "US" }, rate: 0 })
  to = Address { ..input.order.parcels["B"].address, region, postal_code }
  input.request.edits = [redirect(to, "B")]
  input
}

test "an address can't avoid its tax by leaving out its region or postal code" {
  (region, postal_code) = each(("", ""), ("", "95616"), ("CA", "-"), (" \u{200b}\u{2014}", "95616"))
  revision = readdressed(region, postal_code).revised()
  expect revision.verdicts[0].refusal == :incomplete_address
  expect revision.revised.total == 64.13
  expect revision.requests.is_empty() and revision.reversals.is_empty()
}

test "a name can be corrected on an address that was confirmed with no codes, but not left out" {
  var input = readdressed("CA", "95616")
  confirmed = Address { ..input.order.parcels["B"].address, region: "", postal_code: "" }
  input.order.parcels["B"].address = confirmed
  input.request.edits.push(redirect(Address { ..confirmed, name: "Anne Lee", region: "-" }, "B"))
  input.request.edits.push(redirect(Address { ..confirmed, name: " " }, "B"))
  input.request.edits.push(redirect(Address { ..confirmed, region: "CA" }, "B"))

  revision = input.revised()
  expect refusals(revision.verdicts) == [none, none, :incomplete_address, :incomplete_address]
  expect revision.revised.order.parcels["B"].address.name == "Anne Lee"
  expect revision.revised.total == 64.13
}

test "completing a ZIP code keeps free shipping, unless the contents change too" {
  var input = readdressed("CA", "95616-1234")
  input.order.parcels["B"].shipping = 0
  input.order.funding.holds[0].amount = 43.30
  completed = input.revised()
  expect completed.verdicts[0].refusal is none
  expect completed.revised.order.parcels["B"].shipping == 0 and completed.revised.total == 59.13
  expect completed.requests.is_empty() and completed.reversals.is_empty()

  input.request.edits.push(recount("shirt", 3, "B"))
  larger = input.revised()
  expect larger.revised.order.parcels["B"].shipping == 5 and larger.revised.total == 85.78
  expect larger.requests == [hold("edit-1", 26.65)]
}

test "completing a ZIP code ends a tax exemption" {
  var input = readdressed("CA", "95616-1234")
  input.order.parcels["B"].lines["shirt"].tax = 0
  input.order.funding.holds[0].amount = 45
  revision = input.revised()
  expect refusals(revision.verdicts) == [none]
  expect revision.revised.total == 64.13 and revision.requests == [hold("edit-1", 3.30)]
}

test "an unknown region gets the whole country's tax rate, if there is one" {
  var input = readdressed("XX", "95616")
  revision = input.revised()
  expect refusals(revision.verdicts) == [none]
  expect revision.revised.total == 60.83 and revision.reversals == [release(3.30)]

  input.rates = example().rates
  expect refusals(input.verdicts()) == [:no_tax_rate]
}
