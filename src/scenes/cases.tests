// A resident's goals and papers, and the questions that they're asked.
import server/scenarios { kill, start, wait }
import ./residents { add_paper, apply, deliver, open_case, refuse, want }
import ./setup { editor_of, error_of, offer, publish_catalog, with_catalog, with_city, with_server }

with scenarios

test "a resident's papers are their own, and outlast a crash and a change of goals" {
  with_catalog(() => {
    (ann, bo) = (open_case("ann", ["identity"]), open_case("bo", ["identity"]))
    bill = add_paper(ann, "bill", issued: -9)
    want(ann, ["birth", "identity"])

    kill()
    start([])
    expect ann.get("/case").text_at("papers.0.issued_on") == "2027-02-20"
    expect bo.get("/case").int_at("papers.size") == 0
    expect bo.delete("/case/papers/{bill}").status() == 404
    expect ann.delete("/case/papers/{bill}").status() == 204
    expect ann.delete("/case").status() == 204 and ann.get("/case").status() == 404
  })
}

test "goals and papers that make no sense are rejected" {
  with_catalog(() => {
    ann = open_case("ann", ["identity"])
    for wanted in [`[]`, `["unknown"]`, `["birth","birth"]`] {
      expect ann.put("/case", "\{\"wanted\":{wanted}}").status() == 400
    }

    for paper in [
      `{"document":"unknown","issued_on":"2027-03-01","expires_on":null}`,
      `{"document":"bill","issued_on":"2027-03-02","expires_on":null}`,
      `{"document":"bill","issued_on":"2027-03-01","expires_on":"2027-02-28"}`,
      `{"document":"bill","issued_on":"2027-03-01"}`,
    ] {
      expect ann.post("/case/papers", paper).status() == 400
    }
  })
}

test "a full case takes no paper, even by a delivery, until one is removed" {
  with_city(editor => {
    offer(editor, "card", 14, [])
    ann = open_case("ann", ["card"])
    application = apply(ann, "city", "card", []).text_at("id")
    bills = List.filled_by(200, _ => add_paper(ann, "bill"))
    another = `{"document":"bill","issued_on":"2027-03-01","expires_on":null}`
    expect error_of(ann.post("/case/papers", another)) == "409 case_full"
    expect error_of(deliver(ann, application)) == "409 case_full"
    expect ann.get("/case").text_at("applications.0.status") == "pending"

    expect ann.delete("/case/papers/{bills[0]}").status() == 204
    expect deliver(ann, application).status() == 201
    expect ann.get("/case/plan").text_at("status") == "done"
  })
}

test "today is the date in the server's time zone" {
  // Ten hours behind UTC, it's still February 28.
  with_server(settings: ["TZ=HST10"], () => {
    publish_catalog()
    paper = `{"document":"bill","issued_on":"2027-03-01","expires_on":null}`
    ann = open_case("ann", ["identity"])
    expect ann.post("/case/papers", paper).status() == 400
    wait(1h)
    expect ann.post("/case/papers", paper).status() == 201
  })
}

test "a change of goals is made once for each key, and no copy of the case is kept for its repeat" {
  with_catalog(() => {
    ann = open_case("ann", ["identity"])
    application = apply(ann, "registry", "copy", [add_paper(ann, "hospital")]).text_at("id")
    _ = refuse(ann, application, `{"reason":"It is scorched."}`)
    (retrying, goals) = (ann.with_header("idempotency-key", "first"), `{"wanted":["birth"]}`)
    first = retrying.put("/case", goals)
    expect first.contains("scorched") and retrying.put("/case", goals).body == first.body

    // A late repeat doesn't undo a later change, or bring back a deleted case.
    want(ann, ["library"])
    expect retrying.put("/case", goals).status() == 200
    expect ann.get("/case").text_at("wanted.0") == "library"
    expect ann.delete("/case").status() == 204
    expect not retrying.put("/case", goals).contains("scorched")
    expect ann.get("/case").status() == 404
  })
}

// ---- Questions

test "the service asks once about each document that could help, and about no other" {
  with_catalog(() => {
    ann = open_case("ann", ["identity"])
    expect ann.get("/case/questions").text_at("questions.0.document") == "birth"
    expect ann.get("/case/plan").json_at("unanswered") == `["birth","bill","hospital"]`

    expect ann.put("/case/not-held/bill", "").status() == 204
    expect ann.get("/case/plan").json_at("unanswered") == `["birth","hospital"]`

    // With a birth certificate, the hospital record no longer matters.
    birth = add_paper(ann, "birth")
    expect ann.get("/case/questions").int_at("questions.size") == 0
    expect ann.put("/case/not-held/birth", "").status() == 409

    expect ann.delete("/case/papers/{birth}").status() == 204
    expect ann.get("/case/plan").json_at("unanswered") == `["hospital"]`
  })
}

test "while an original is away, the service asks about what would get a second copy" {
  with_catalog(() => {
    visa = `{"name": "Visa", "issues": "library", "fee": 0, "wait_days": 90,`
      + `"accepts": [[{"document": "birth", "handling": "mailed"}]]}`
    expect editor_of("police").put("/agencies/police/procedures/visa", visa).status() == 200

    // The bill will be too old by the time that the birth certificate is back.
    ann = open_case("ann", ["identity"])
    _ = add_paper(ann, "bill", issued: 0)
    expect apply(ann, "police", "visa", [add_paper(ann, "birth")]).status() == 201
    expect ann.get("/case/plan").text_at("status") == "blocked"
    expect ann.get("/case/plan").json_at("unanswered") == `["hospital"]`
    expect ann.get("/case/questions").text_at("questions.0.document") == "hospital"

    _ = add_paper(ann, "hospital")
    expect ann.get("/case/plan").text_at("status") == "apply_now"
  })
}
