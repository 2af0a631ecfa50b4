// An instrument that nobody touched is never reported as recalibrated.

import ../signals { Curve, Storage }
import ./reports { reported }

test "a flow meter's or a platinum thermometer's creeping level isn't a recalibration" {
  (curve, storage) = each(
    (Curve.flow_meter, Storage.single),
    (Curve.flow_meter, Storage.decimals(4)),
    (Curve.platinum, Storage.full),
  )

  expect reported(curve.read(signals.creeping(), storage)) == []
}

test "nor is a day in which their level swings" {
  curve = each(Curve.flow_meter, Curve.platinum)
  storage = each(Storage.full, Storage.single, Storage.decimals(4))
  expect reported(curve.read(signals.swinging(86_400, 4.0, each(40.0, 400.0)), storage)) == []
}
