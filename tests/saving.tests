import cutoff { Controller, Material }
import json
import ./rig { after_noisy_runs, fill }

test "a material that's saved and restored needs no teaching run" {
  saved = json.encode(after_noisy_runs(5).material())
  var controller = Controller.new(material: json.decode<Material>(saved))
  record = fill(edit controller)
  expect record.ticks_at(:fast) > 0
  expect record.outcome().grade == :good and record.outcome().top_ups == 0
}

test "any material reads back exactly" (material: Material) {
  expect json.decode<Material>(json.encode(material)) == material
}

// Callers keep this text, so its names mustn't change.
test "a material is saved under the same JSON names as ever" {
  saved = each(
    `{"fast":{"flow":20.5,"lag":15.25},"slow":{"flow":0.5,"lag":14.5},"pulse_lag":-1.5}`,
    `{"slow":{"flow":0.5,"lag":2.5},"delay":15.25}`,
    `{"slow":{"flow":0.5,"lag":2.5},"was_over":true}`,
    `{"fast":{"flow":50,"lag":15},"slow":{"flow":2,"lag":15},"longest_fast_lag":30}`,
  )

  expect json.encode(json.decode<Material>(saved)) == saved
}

test "a material that no machine could have is refused" {
  damaged = each(
    `{"slow":{"flow":-1,"lag":3}}`,
    `{"slow":{"flow":1,"lag":-3}}`,
    `{"slow":{"flow":"NaN","lag":3}}`,
    `{"slow":{"flow":1}}`,
    `{"pulse_lag":1e300}`,
    `{"delay":-1}`,
    `{"longest_fast_lag":-1}`,
  )

  expect json.decode<Material>(damaged) fails json.Error { .. }
}
