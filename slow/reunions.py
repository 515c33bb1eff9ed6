#!/usr/bin/env python3
"""Measures README.md's figures for reunions. Run it from the project's top. It takes about five minutes.

No model is quick enough at this size. So where an answer isn't certain, the search for the cheapest is
run again with 100 times the effort. The tests check that a search that's certain is right.
"""
import json
import subprocess

COUNT = 300
HELPERS = """
import random
import /src/resorts

// Whether the answer is certain and its lowest price, and then the same of the longer search.
fn measure(seed: Int, least: Int, most: Int, looks_again: Bool) -> List<Int> {
  var rng = random.new(seed)
  rooms = resorts.roomy_hotel(edit rng)
  size = least + rng.below(most - least + 1)
  party = resorts.reunion(edit rng, size)
  offers = find(party, rooms, 1, 1_000_000)
  answer: List<Int> = [Int(offers.is_certain), offers.total_for(:cheapest) else 0]
  if offers.is_certain or not looks_again { return answer + answer }

  var effort = 100_000_000
  longer = piecemeal.run(Units.of(party, rooms), rooms, :cheapest, edit effort)
  price = (longer.best else []).sum(filling => rooms[filling.room].nightly_rate.units)
  answer + [Int(longer.is_certain), price]
}
"""


def measure(least, most, looks_again):
    line = f"measure(each(0..{COUNT}), {least}, {most}, {json.dumps(looks_again)})"
    command = ["stet", "eval", "src/planner/offers.stet", "--json", "--for", "60m"]
    printed = subprocess.run(command, input=HELPERS + line, capture_output=True, text=True, check=True).stdout
    rows = [json.loads(case["results"][0]) for case in json.loads(printed)["lines"][-1]["cases"]]
    assert len(rows) == COUNT

    offered, uncertain = sum(row[1] > 0 for row in rows), sum(not row[0] for row in rows)
    print(f"{least} to {most} guests: of {COUNT}, {offered} got an offer, and {uncertain} were uncertain.", flush=True)
    return rows


measure(21, 30, looks_again=False)
rows = measure(10, 20, looks_again=True)
excess = sorted(100 * (price / min(price, least) - 1) for _, price, _, least in rows if price > 0)
print(f"Above the cheapest, in percent: {[round(percent, 1) for percent in excess if percent > 0]}")
print(f"That's {sum(excess) / len(excess):.2f}% on average.")
print(f"The longer search was itself uncertain for {sum(not row[2] for row in rows)}.")
