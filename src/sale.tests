// Runs one sale on several servers, which each pick their own seed, and compares all that they say
// before the draw. `two_worlds` can't do this, since the commitment has to differ.
import server/scenarios { Reply, TestClient, anonymous, checkpoint, fill_in_path, served_routes }
import ./scenes {
  Form, close, decision, enter, enter_hostel, entry_id, freeze, log_in, sale_terms, sign_up,
  with_server,
}

data Transcript { lines: List<Text> = [], ids: List<Text> = [] }

fn Transcript.note(edit self, request: Str, reply: Reply) {
  headers = reply.header_text.lines().filter(line => not line.starts_with("date:"))
  @lines.push("{request}: {reply.status()} {headers.join(", ")} {reply.body}")
}

// Calls every route that the server has, as each caller, but for those that would spoil the scene.
fn Transcript.try_routes(edit self, callers: [TestClient], except: List<Text>) {
  for (method, pattern) in served_routes() {
    route = "{method} {pattern}"
    if except.has(route) or route[..] is "POST /join" | "POST /login" | "POST /logout" { continue }
    for path in fill_in_path(pattern, @ids[..2]) {
      for caller in callers { @note("{method} {path}", caller.call(method, path, "")) }
    }
  }
}

// Returns the seed, and every reply before the draw with the ids, the closing time and the
// commitment masked.
fn run_until_draw() -> (Text, List<Text>) {
  var said = Transcript {}, seed = ""
  with_server(() => {
    (olga, rita) = (log_in("olga"), sign_up("rita"))
    expect olga.put("/reviewers/rita", "").status() == 204
    announced = olga.post("/sales", sale_terms())
    said.note("announce", announced)
    sale = "/sales/{announced.text_at("id")}"
    shoppers =
      enter_hostel(sale) + ["ed", "flo", "gus"].map(name => enter(sale, name, Form { name }))
    said.ids = [announced.text_at("id")] + shoppers.map(each => entry_id(sale, each))
    callers = [anonymous(), shoppers[0], shoppers[6], rita, olga]

    said.note("replace", shoppers[6].put("{sale}/entry", Form { name: "Gus" }.body()))
    said.try_routes(callers, except: ["DELETE /sales/:sale_id/entry"])
    said.note("correct", olga.post("{sale}/stock", `{"hub":{"console":2}}`))

    close(sale)
    said.try_routes(callers, except: [])
    decided = rita.put("{sale}/reviews/{said.ids[1]}", decision("separate"))
    said.note("decide", decided)

    freeze(olga, sale)
    said.try_routes(callers, except: ["POST /sales/:sale_id/draw"])

    said.ids.extend([
      announced.text_at("closes_at"),
      announced.text_at("seed_commitment"),
      decided.text_at("decision.reviewer_id"),
    ])

    scenes.draw(olga, sale)
    seed = anonymous().get(sale).text_at("seed")
  })

  for edit line in said.lines {
    for at, id in said.ids { line = line.replace(id, "<{at}>") }
  }

  (seed, said.lines)
}

test "before the draw, no route says anything that depends on the seed" with scenarios {
  set_time_limit(120s)
  (first_seed, expected) = run_until_draw()
  for _ in 0..3 {
    (seed, lines) = run_until_draw()
    expect seed != first_seed and seed.size == 64
    expect lines.size == expected.size
    for at, line in lines { expect line == expected[at] }
  }
}
