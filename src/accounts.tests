import json
import server/scenarios { TestClient, anonymous, as_user, start }
import ./scenes { announce, close, refusal, with_server }

data Account { id: Text, client: TestClient }

// `path` is "/join" or "/login". Returns none if the name isn't allowed.
fn try_account(path: Str, name: Str, password: Str = "a long password") -> Account? {
  reply = anonymous().post(path, json.object().put("name", name).put("password", password).finish())
  if reply.status() == 400 { return none }
  Account { id: reply.text_at("id"), client: as_user(reply.text_at("id")).with_login(reply) }
}

fn account(path: Str, name: Str, password: Str = "a long password") -> Account {
  try_account(path, name, password) else panic("that name is allowed")
}

test "logging out ends that token, and no other" with scenarios {
  with_server(() => {
    sale = announce(scenes.log_in("olga"))
    first = scenes.enter(sale, "eve", scenes.Form { name: "Eve" })
    second = scenes.log_in("eve")
    expect first.post("/logout", "").status() == 204
    expect [first, second].map(eve => eve.get("{sale}/entry").status()) == [401, 200]
  })
}

test "a new ORGANIZER_PASSWORD is ignored" with scenarios {
  with_server(() => {
    olga = scenes.log_in("olga")
    start(["ORGANIZER_NAME=olga", "ORGANIZER_PASSWORD=another password"])
    expect anonymous().post("/login", "name=olga&password=another+password", :form).status() == 401
    for organizer in [olga, scenes.log_in("olga")] {
      expect organizer.post("/sales", scenes.sale_terms()).status() == 201
    }
  })
}

// Returns the path of a sale's reviews, which only staff may list.
fn reviews_of_a_sale(organizer: TestClient) -> Text {
  sale = announce(organizer)
  close(sale)
  "{sale}/reviews"
}

test "an account that's named with an email address is appointed by its id" with scenarios {
  with_server(() => {
    olga = scenes.log_in("olga")
    reviews = reviews_of_a_sale(olga)
    rita = account("/join", "rita@shop.example")
    impostor = account("/join", rita.id)
    expect account("/login", "rita@shop.example").id == rita.id

    for name in ["rita@shop.example", "rita%40shop.example", "nobody@shop.example"] {
      for reply in [olga.put("/reviewers/{name}", ""), olga.delete("/reviewers/{name}")] {
        expect refusal(reply) == "400 use_id" and reply.contains("joining or logging in")
      }

      expect rita.client.get(reviews).status() == 403
    }

    expect olga.put("/reviewers/{rita.id}", "").status() == 204
    expect rita.client.get(reviews).status() == 200
    expect impostor.client.get(reviews).status() == 403

    expect olga.delete("/reviewers/{rita.id}").status() == 204
    expect rita.client.get(reviews).status() == 403
  })
}

test "only an organizer appoints, by a name or an id, and they stay the organizer" with scenarios {
  with_server(() => {
    olga = account("/login", "olga", "olga password")
    (sam, ann) = (account("/join", "sam"), account("/join", "ann"))
    expect olga.client.put("/reviewers/sam", "").status() == 204
    expect olga.client.put("/reviewers/nobody", "").status() == 404

    for own in ["/reviewers/olga", "/reviewers/{olga.id}"] {
      expect olga.client.put(own, "").status() == 403 and olga.client.delete(own).status() == 403
    }

    for caller in [sam.client, ann.client] {
      for path in [ann.id, sam.id, "ann@shop.example"].map(it => "/reviewers/{it}") {
        expect caller.put(path, "").status() == 403 and caller.delete(path).status() == 403
      }
    }

    reviews = reviews_of_a_sale(olga.client)
    expect [sam, ann].map(it => it.client.get(reviews).status()) == [200, 403]
  })
}

table Piece | text: Str {
  word      | "Rita"
  accented  | "é"
  at        | "@"
  domain    | "@shop.example"
  slash     | "/"
  percent   | "%40"
  plus      | "+"
}

type Pieces = List<Piece> where 1 <= it.size <= 3

test "anyone who can join can be appointed and dismissed, but never by an address" (pieces: Pieces)
    with scenarios {
  with_server(() => {
    olga = scenes.log_in("olga")
    reviews = reviews_of_a_sale(olga)
    name = pieces.map(piece => piece.text).join("")
    by_name = "/reviewers/{name.percent_encode()}"
    is_address = pieces[1..].any(piece => piece is :at | :domain)
    if is_address { expect refusal(olga.put(by_name, "")) == "400 use_id" }

    joined = try_account("/join", name) else return
    if is_address { expect refusal(olga.put(by_name, "")) == "400 use_id" }
    expect joined.client.get(reviews).status() == 403

    by_id = "/reviewers/{joined.id}"
    paths: List<Text> = if is_address { [by_id] } else { [by_id, by_name] }
    for path in paths {
      expect olga.put(path, "").status() == 204 and joined.client.get(reviews).status() == 200
      expect olga.delete(path).status() == 204 and joined.client.get(reviews).status() == 403
    }
  })
}
