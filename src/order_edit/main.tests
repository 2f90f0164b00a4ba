// These tests run the real main on a simulated machine.
import revisions/money
import server/scenarios { CommandResult, run_command }

const example: [u8] = embed "../../examples/order.json"

fn with_tool(scene: fn()) {
  scenarios.run(main, autostart: false, files: [("order.json", example.utf8_lossy())], scene)
}

// What a command prints, without its spaces and line breaks.
fn compact(arguments: Str) -> Text { run_command(arguments).stdout.words().list().join("") }

test "each command answers for the example" with scenarios {
  with_tool(() => {
    expect compact("options order.json") == `{"A":[],"B":["size","quantity","address"]}`
    expect compact("plan order.json").contains(`"line":"mug","to":2},"refusal":"shipped"}`)
    expect run_command("confirmation order.json").stdout.contains("\nTotal 73.53\n")
    expect compact("next order.json")
      == `{"next":"ask","action":"hold_card","id":"edit-1","amount":57.70}`

    approved = compact("next order.json approved")
    expect approved.starts_with(`{"next":"confirm"`)
    expect approved.ends_with(`[{"action":"release_hold","id":"hold-1","amount":48.30}]}`)

    expect compact("next order.json declined")
      == `{"next":"ask","action":"hold_card","id":"edit-1-fallback","amount":48.30}`

    declined = compact("next order.json declined declined")
    expect declined.starts_with(`{"next":"fall_back"`)
    expect declined.ends_with(
      `"total":64.13,"cover_until":"2027-01-09T17:00:00.000Z","uncovered":48.30},"reversals":[]}`
    )
  })
}

test "after two declines, the retailer is told that the example's hold won't last" with scenarios {
  with_tool(() => {
    expect compact("next order.json declined declined").contains(`"uncovered":48.30`)
  })
}

test "a postponement is read and written back, and names no parcel" with scenarios {
  input = example.utf8_lossy().cut_text(`"edits"`).0
    + `"edits": [{ "change": "postpone", "to": "2027-01-11T17:00:00Z" }] } }`
  with_tool(() => {
    expect run_command("plan -", input: input).stdout
      .words()
      .list()
      .join("")
      .contains(`{"edit":{"change":"postpone","to":"2027-01-11T17:00:00.000Z"},"refusal":null}`)
    expect run_command("confirmation -", input: input).stdout
      .starts_with("Order 1001\nShips by 2027-01-11 17:00 UTC\n")

    named = run_command("plan -", input: input.replace(`"postpone"`, `"postpone", "parcel": "B"`))
    expect named.exit_code == 1 and named.stderr.contains("isn't allowed here")
  })
}

test "each failure has a message and an exit code" with scenarios {
  with_tool(() => {
    expect run_command("plan x")
      == CommandResult { exit_code: 2, stderr: "order-edit: \"x\": no such file or folder\n" }
    expect run_command("next order.json maybe").exit_code == 2
    expect run_command("next order.json approved approved") == CommandResult {
      exit_code: 1,
      stderr: "order-edit: there are more answers than payment requests\n",
    }

    one_shirt = example.utf8_lossy().cut_text(`"edits"`).0
      + `"edits": [{ "change": "quantity", "parcel": "B", "line": "shirt", "to": 1 }] } }`
    expect run_command("next - declined", input: one_shirt).exit_code == 0
    expect run_command("next - declined approved", input: one_shirt).exit_code == 1

    expect run_command("plan -", input: example.utf8_lossy().replace("edit-1", "hold-1"))
      == CommandResult { exit_code: 1, stderr: "order-edit: the payment id hold-1 is used twice\n" }

    misspelled = run_command("plan -", input: example.utf8_lossy().replace("holds", "hodls"))
    expect misspelled.exit_code == 1 and misspelled.stderr.contains("hodls")
  })
}

test "an order whose coupons make no sense is turned away, and told why" with scenarios {
  (coupon, on_mug, why) = each(
    (`"amount": 12.00, "rate": 0.1`, `"coupon": "SAVE"`, "a rate or an amount, and not both"),
    (`"amount": 12.00`, `"coupon": "OTHER"`, "names the coupon OTHER, which the order lacks"),
    (`"amount": 12.00`, `"discount": 2.00`, "a discount needs a coupon"),
    (`"amount": 1.99`, `"coupon": "SAVE", "discount": 2.00`, "SAVE exceed its amount"),
    (`"amount": 50.00`, `"coupon": "SAVE", "discount": 10.01`, "exceeds the line's goods"),
  )
  input = example.utf8_lossy()
    .replace(`"funding"`, `"coupons": { "SAVE": { ` + coupon + ` } }, "funding"`)
    .replace(`"tax": 0.83`, `"tax": 0.83, ` + on_mug)
  with_tool(() => {
    turned_away = run_command("plan -", input: input)
    expect turned_away.exit_code == 1 and turned_away.stderr.contains(why)
  })
}

test "an address edit can't have drop_coupon" with scenarios {
  input =
    example.utf8_lossy().replace(`"change": "address"`, `"change": "address", "drop_coupon": true`)
  with_tool(() => {
    turned_away = run_command("plan -", input: input)
    expect turned_away.exit_code == 1 and turned_away.stderr.contains("isn't allowed here")
  })
}

test "options doesn't check a line against the order's coupons" with scenarios {
  input = (example.utf8_lossy().cut_text(`"edits"`).0 + `"edits": [] } }`).replace(
    `"tax": 3.30`,
    `"tax": 3.30, "coupon": "LOST"`,
  )
  with_tool(() => {
    expect run_command("plan -", input: input).exit_code == 1

    options = run_command("options -", input: input)
    expect options.exit_code == 0 and options == run_command("options order.json")
  })
}

test "extra digits in the input never cause a panic" (position: u16, digits: u64) {
  var text = example.utf8_lossy()
  places = List.filled_by(text.size, at => at).filter(at => text[at].is_digit())
  text.insert(places[Int(position) % places.size], "{digits}")

  input = json.decode_strict<Input>(text) catch _ { return }
  revision = revisions.revise(input.order, input.request, input.rates) catch money.TooLarge(_) {
    return
  }

  expect wording.confirmation(revision.revised).contains("Total {revision.revised.total}")
}
