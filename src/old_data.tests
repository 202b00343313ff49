// Reads what was stored for a lot before there were start lists or final tests by wafer. The bytes
// are the old program's, for the files in `decide_now`.
import bytes { Bytes }
import codec
import ./bulk
import ./decision { Outcome, decide }
import ./lot { Status }
import ./lot_files { Sources }
import ./test_files { source }

const old_reconciled = "81a4cdc114da827ae2a5e786d014182f8ba5b8cbc7dbbde2010101010400a203496a7ae201f0e086d014182f8ba5b8cbc7dbbde2000101010300425731828e1a4bddc0d014446574636886d014182f8ba5b8cbc7dbbde2010000000100425732"
const old_flagged = "81a4cdc1ddf3839d4bbaa687c382182fb8cb0109c04c7a02"

const old_wafers: List<Text> = [
  "812e10821d5501f063c0b8cbc08ba5c0182f83df303564496a425731a30474828badf8b24de9010000000701000101020000e0",
  "812e10821d5501f061c0d01483df303564496a425732a10474828badf8b24de901000000828e1a4bddc0d0144465746368",
]

fn decide_now(good: Int) -> Outcome {
  decide(Sources {
    maps: [source("map.csv", "wafer,x,y,bin\nW1,0,0,1\nW1,1,0,7\nW1,2,0,1\nW2,0,0,1\n")],
    traveler: source("traveler.csv", "step,scrapped,broken\netch,W2,\n"),
    final_test: source("test.csv", "good,failed\n{good},1\n"),
    starts: none,
  })
}

data Row is Bytes { status: Status }

fn from_hex(text: Str) -> List<u8> { codec.from_hex(text) else panic("it isn't hex") }
fn status_in(text: Str) -> Status? { bytes.try_decode<Row>(from_hex(text))?.status }

test "a lot that was reconciled before has the same counts and dies, and is by lot" {
  expect status_in(old_reconciled) is some(:reconciled(report)) and report.test_counts is :by_lot

  now = decide_now(good: 1)
  expect status_in(old_reconciled) == now.status
  expect old_wafers.map(text => bulk.decode_wafer(from_hex(text)))
    == now.encoded_wafers.map(content => bulk.decode_wafer(content))
}

test "a lot that was flagged before has the same flag, for no one wafer" {
  expect status_in(old_flagged) is some(:flagged(flag)) and flag.wafer is none
  expect status_in(old_flagged) == decide_now(good: 9).status
}
