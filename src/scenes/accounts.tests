// Lines, accounts and rates.
import server/scenarios { anonymous }
import ../main { with_server }
import ./berth { open_call, rates, rates_without_hatch }
import ./clients { add_agent, add_clerk, add_line, planner }

with main

test "a line's code is well formed, and is used once" {
  with_server(() => {
    expect add_line("RED", by: anonymous()).status() == 401
    added = add_line("RED")
    expect added.status() == 201 and added.body == ""
    expect add_line("RED").text_at("code") == "code_taken"
    expect add_line("red").status() == 400
    for client in [add_clerk(), add_agent("BLU")] {
      expect add_line("TAN", by: client).status() == 403
    }
  })
}

test "only planners hand out tokens, and a new token ends the last one" {
  with_server(() => {
    (clerk, red) = (add_clerk(), add_agent("RED"))
    for client in [clerk, red] { expect client.post("/accounts/2/token", "").status() == 403 }
    for client in [clerk, red] {
      expect client.post("/accounts", `{"name":"Al","role":"planner"}`).status() == 403
    }

    expect planner().post("/accounts/2/token", "").status() == 201
    expect clerk.post("/accounts/2/token", "").status() == 401
  })
}

test "the first planner gets no new token, since it couldn't end the one in ADMIN_TOKEN" {
  with_server(() => {
    refused = planner().post("/accounts/1/token", "")
    expect refused.status() == 409 and refused.text_at("code") == "token_is_a_setting"
  })
}

test "an agent has a known line, and staff have none" {
  with_server(() => {
    _ = add_line("RED")
    expect planner().post("/accounts", `{"name":"Al","role":"agent"}`).status() == 400
    expect planner().post("/accounts", `{"name":"Al","role":"clerk","line":"RED"}`).status() == 400
    expect planner().post("/accounts", `{"name":"Al","role":"agent","line":"TAN"}`).status() == 404
  })
}

test "an agent sees only their line's calls and rates" {
  with_server(() => {
    (red, blue, clerk) = (add_agent("RED"), add_agent("BLU"), add_clerk())
    (both, only_red) = (open_call(["RED", "BLU"]), open_call(["RED"]))

    expect clerk.get("/calls").int_at("items.size") == 2
    expect blue.get("/calls").int_at("items.size") == 1
    expect red.get(only_red).text_at("ship") == "Northern Star"
    expect blue.get(only_red).status() == 404

    expect red.get("{both}/lines/RED/rates").body == rates
    for client in [blue, clerk] { expect client.get("{both}/lines/RED/rates").status() == 403 }
    expect planner().get("{only_red}/lines/BLU/rates").status() == 404
  })
}

test "only a planner sets rates, which are whole cents and never negative" {
  with_server(() => {
    red = add_agent("RED")
    call = open_call(["RED"])
    path = "{call}/lines/RED/rates"

    expect red.put(path, rates).status() == 403
    expect planner().put(path, rates.replace("60.00", "-1")).status() == 400
    expect planner().put(path, rates.replace("60.00", "0.001")).status() == 400
    expect planner().put("{call}/lines/TAN/rates", rates).status() == 404
    expect planner().put(path, rates.replace("60.00", "1000000")).status() == 204
    expect red.get(path).json_at("shift") == "1000000.00"
  })
}

test "the hatch rate is 0.00 where it's left out, and is limited as the others are" {
  with_server(() => {
    red = add_agent("RED")
    path = "{open_call(["RED"])}/lines/RED/rates"
    for refused in ["-1", "0.001", "1000000.01"] {
      expect planner().put(path, rates.replace("200.00", refused)).status() == 400
    }

    expect planner().put(path, rates_without_hatch).status() == 204
    expect red.get(path).json_at("hatch") == "0.00"
  })
}
