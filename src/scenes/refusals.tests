// What an office's refusal rules out.
import server/scenarios
import ../samples { shown }
import ./residents { add_paper, apply, deliver, lacks_only, open_case, papers_of, refuse }
import ./setup { birth_copy, editor_of, offer, with_catalog, with_city }

with scenarios

test "after a refusal, the plan avoids what it rules out" {
  with_catalog(() => {
    registry = editor_of("registry")
    ann = open_case("ann", ["birth"])
    (card, hospital) = (add_paper(ann, "identity"), add_paper(ann, "hospital"))
    application = apply(ann, "registry", "copy", [card]).text_at("id")

    expect refuse(ann, application, `{"reason":"The card is scorched."}`).text_at("status")
      == "refused"
    expect ann.get("/case/plan").text_at("next.proofs.0.paper") == hospital
    expect deliver(ann, application).status() == 409

    // An editor who only reorders the combinations doesn't open the refused one again.
    swapped = birth_copy
      .replace(`"identity"`, "X")
      .replace(`"hospital"`, `"identity"`)
      .replace("X", `"hospital"`)
    expect registry.put("/agencies/registry/procedures/copy", swapped).status() == 200
    expect ann.get("/case/plan").text_at("next.proofs.0.paper") == hospital

    expect refuse(ann, application, `{"rules_out":"procedure"}`).status() == 200
    expect ann.get("/case/plan").text_at("wanted.0.missing.0.document") == "birth"

    expect refuse(ann, application, `{"rules_out":"nothing"}`).status() == 200
    expect ann.delete("/case/papers/{hospital}").status() == 204
    expect ann.get("/case/plan").text_at("next.proofs.0.paper") == card
  })
}

test "a refusal rules out each combination that was among the papers handed in" {
  with_city(editor => {
    offer(editor, "card", 14, [shown("bill")], [[shown("passport"), shown("letter")]])
    ann = open_case("ann", ["card"])
    (bill, passport) = (add_paper(ann, "bill", issued: 0), add_paper(ann, "passport"))
    application = apply(ann, "city", "card", [bill, passport], kept: []).text_at("id")
    expect refuse(ann, application, `{"rules_out":"combination"}`).status() == 200
    expect lacks_only(ann, "letter")

    // A new paper of the same kind doesn't lift it.
    new_bill = add_paper(ann, "bill", issued: 0)
    expect lacks_only(ann, "letter")
    expect ann.delete("/case/papers/{new_bill}").status() == 204

    var expected: List<Text> = [bill]
    if each(true, false) {
      expected = [passport, add_paper(ann, "letter", issued: 0)]
    } else {
      expect refuse(ann, application, `{"rules_out":"nothing"}`).status() == 200
    }

    expect ann.get("/case/plan").text_at("status") == "apply_now"
    expect papers_of(ann) == [expected]
  })
}

test "documents that were refused on different visits may still be tried together" {
  with_city(editor => {
    (a_bill, a_letter) = (shown("bill"), shown("letter"))
    offer(editor, "card", 14, [], [[a_bill], [a_letter], [a_bill, a_letter]])
    ann = open_case("ann", ["card"])
    (bill, letter) = (add_paper(ann, "bill"), add_paper(ann, "letter"))
    for paper in [bill, letter] {
      expect refuse(ann, apply(ann, "city", "card", [paper]).text_at("id")).status() == 200
    }

    expect ann.get("/case/plan").text_at("status") == "apply_now"
    expect papers_of(ann) == [[bill, letter]]

    expect refuse(ann, apply(ann, "city", "card", [bill, letter]).text_at("id")).status() == 200
    expect lacks_only(ann, "card")
  })
}

test "a refusal doesn't bring an original back" {
  with_catalog(() => {
    ann = open_case("ann", ["identity"])
    _ = add_paper(ann, "bill", issued: 0)
    application = apply(ann, "registry", "copy", [add_paper(ann, "hospital")]).text_at("id")
    expect refuse(ann, application, `{"rules_out":"nothing"}`).status() == 200
    expect ann.get("/case/plan").text_at("next.apply_on") == "2027-03-15"
  })
}
