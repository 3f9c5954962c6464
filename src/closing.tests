import server/scenarios { anonymous, kill, move_clock, start, stored_rows }
import ./scenes { Form, announce, enter, log_in, wait_for_phase, with_server }

test "a sale closes by itself, even if the server was down at the time" with scenarios {
  with_server(() => {
    sale = announce(log_in("olga"))
    _ = enter(sale, "ann", Form { name: "Ann Rao", street: "9 Hill Road" })
    _ = enter(sale, "bo", Form { name: "Bo Li", street: "9 hill rd" })
    _ = enter(sale, "cy", Form { name: "Cy Das" })
    expect anonymous().get(sale).text_at("phase") == "open"

    kill()
    move_clock(2h)
    start([])
    wait_for_phase(sale, "review")
    expect stored_rows("matches").size == 3 and stored_rows("reviews").size == 1
  })
}

test "setting the clock back doesn't reopen a sale" with scenarios {
  with_server(() => {
    sale = announce(log_in("olga"))
    ann = enter(sale, "ann", Form { name: "Ann Rao" })
    scenes.close(sale)
    move_clock(-1h)
    expect ann.delete("{sale}/entry").status() == 409
  })
}
