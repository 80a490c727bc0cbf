// Where all the wax on the table has got to.
import ./candle { Candle }

pub data Ledger { solid: Int, melted: Int, dripped: Int, vapor: Int }

pub fn Ledger.of(candles: [Candle]) -> Ledger {
  claim result.solid == candles.sum(candle => candle.wax.solid)
  claim result.melted == candles.sum(candle => candle.wax.melted)
  claim result.dripped == candles.sum(candle => candle.wax.dripped)
  claim result.vapor == candles.sum(candle => candle.wax.vapor)
  claim result.solid + result.melted + result.dripped + result.vapor
    == candles.sum(candle => candle.wax.total)

  var ledger = Ledger { solid: 0, melted: 0, dripped: 0, vapor: 0 }
  for candle in candles {
    ledger.solid += candle.wax.solid
    ledger.melted += candle.wax.melted
    ledger.dripped += candle.wax.dripped
    ledger.vapor += candle.wax.vapor
  }

  ledger
}
