// The proofs stop at the clock, and at the routes that store what specialists send. This covers
// those, by comparing the server with a plain model. Keep the model apart from the code.
import json
import server/scenarios { Reply, wait }
import ../main { with_server }
import ./helpers {
  clerk, crash_and_restart, expect_too_short, fan_with_typed_blades, india, specialist, submit,
  typed,
}

with scenarios

// There are few of each, so that edits overwrite one another and rates tie.
table Pact | id: Str {
  gulf     | "gulf"
  gulf_2   | "gulf-2"
  india    | "india"
}

table Market | country: Str {
  india      | "IN"
  saudi      | "SA"
}

table Start | code: Str {
  chapter   | "84"
  heading   | "8414"
  whole     | "841451"
  other     | "8415"
  longer    | "84145190"
}

table Threshold | share: Int {
  low           | 15
  exact         | 40
  high          | 41
}

table Levy | rate: Int {
  free     | 0
  low      | 5
  middle   | 10
  high     | 20
}

data Deal { market: Market, counts_india: Bool }

type Edit =
  | set_rate(Market, Start, Levy)
  | drop_rate(Market, Start)
  | set_agreement(Pact, Deal)
  | drop_agreement(Pact)
  | set_rule(Pact, Start, Threshold, Levy)
  | drop_rule(Pact, Start)
  | next_day
  | crash

type Edits = List<Edit> where it.size <= 10

data Model {
  rates: Map<(Market, Start), Levy> = Map(),
  deals: Map<Pact, Deal> = Map(),
  rules: Map<(Pact, Start), (Threshold, Levy)> = Map(),
  days: Int = 0,
}

// Makes an edit to both the server and the model.
fn Model.apply(edit self, step: Edit) {
  sara = specialist()
  match step {
    :set_rate(market, prefix, levy) => {
      _ = sara.put("/tariffs/{market.country}/{prefix.code}", "\{\"rate\":{levy.rate}}")
      @rates[(market, prefix)] = levy
    }
    :drop_rate(market, prefix) => {
      _ = sara.delete("/tariffs/{market.country}/{prefix.code}")
      _ = @rates.swap_remove((market, prefix))
    }
    :set_agreement(pact, deal) => {
      partners: List<Text> = if deal.counts_india { ["IN"] } else { [] }
      destinations: List<Text> = [deal.market.country]
      body = json.object()
        .put("name", pact.id)
        .put("destinations", destinations)
        .put("cumulates_with", partners)
      _ = sara.put("/agreements/{pact.id}", body.finish())
      @deals[pact] = deal
    }
    :drop_agreement(pact) => {
      _ = sara.delete("/agreements/{pact.id}")
      _ = @deals.swap_remove(pact)
      @rules.retain((key, _) => key.0 != pact)
    }
    :set_rule(pact, prefix, threshold, levy) => {
      body = json.object().put("min_local_share", threshold.share).put("rate", levy.rate)
      _ = sara.put("/agreements/{pact.id}/rules/{prefix.code}", body.finish())
      if @deals.has(pact) { @rules[(pact, prefix)] = (threshold, levy) }
    }
    :drop_rule(pact, prefix) => {
      _ = sara.delete("/agreements/{pact.id}/rules/{prefix.code}")
      _ = @rules.swap_remove((pact, prefix))
    }
    :next_day => {
      wait(24h)
      @days += 1
    }
    :crash => crash_and_restart()
  }
}

data Quote { standard: Int, rate: Int, agreement: Text? }

// The fan's code is 841451.
fn Model.finds_code_too_short(self, market: Market) -> Bool {
  @rates.has((market, :longer))
    or @deals.any((pact, deal) => deal.market == market and @rules.has((pact, :longer)))
}

// This is for a fan that's worth 100, of which 15 is work. Another 25 is from India, by a
// declaration that runs out after the first day.
fn Model.quote(self, market: Market) -> Quote? {
  longest_first = [Start.whole, :heading, :chapter]
  standard = try longest_first.filter_map(each => @rates.get((market, each))?.rate).first()
  var best = Quote { standard, rate: standard, agreement: none }
  for pact in Pact.all {
    deal = @deals.get(pact) else continue
    governing = longest_first.first_where(each => @rules.has((pact, each))) else continue
    (threshold, levy) = @rules.get((pact, governing)) else continue
    local = if deal.counts_india and @days == 0 { 40 } else { 15 }
    if deal.market == market and local >= threshold.share and levy.rate < best.rate {
      best = Quote { standard, rate: levy.rate, agreement: pact.id }
    }
  }

  best
}

test "after any edits, a clerk is quoted what a plain model quotes, and old rulings stay" (
  edits: Edits,
) {
  set_time_limit(5m)
  with_server(() => {
    var model = Model {}, given = List<Reply>()
    model.apply(:set_rate(:india, :chapter, :high))
    for pact in Pact.all {
      model.apply(:set_agreement(pact, Deal { market: :india, counts_india: true }))
      model.apply(:set_rule(pact, :chapter, :exact, :middle))
    }

    for step in edits {
      model.apply(step)
      for market in Market.all {
        ruling = submit(fan_with_typed_blades(typed("IN", last_day: 0)), to: market.country)
        if model.finds_code_too_short(market) {
          expect_too_short(ruling, "product", "84145190")
          continue
        }

        quote = model.quote(market) else {
          expect ruling.status() == 422 and ruling.text_at("error") == "no_tariff"
          continue
        }

        expect ruling.json_at("standard_duty.amount") == "{quote.standard}.00"
        expect ruling.json_at("duty.amount") == "{quote.rate}.00"
        expect ruling.json_at("agreement")
          == (quote.agreement.map(id => json.quote(id)) else "null")
        expect ruling.int_at("verdicts.size") == model.deals.size
        given.push(ruling)
      }
    }

    for ruling in given {
      expect clerk().get("/rulings/{ruling.text_at("id")}").body == ruling.body
    }
  })
}
