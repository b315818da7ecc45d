#!/bin/sh
# Calls the package from Python.
set -e

dir=$(mktemp -d)
trap 'rm -rf "$dir"' EXIT
stet build --lib python -o "$dir/dist"
python3 -m zipfile -e "$dir"/dist/*.whl "$dir/site"

PYTHONPATH="$dir/site" python3 - <<'END'
from stet_cutoff import Controller, Drive, Phase, Target

RATES = {Drive.fast: 20, Drive.slow: 2, Drive.off: 0}


def fill(controller):
    controller.start(Target(value=5000, minus=5, plus=5))
    weight, falling = 0, [0] * 15
    while True:
        step = controller.step(weight)
        falling.append(RATES[step.drive])
        weight += falling.pop(0)
        if step.ending is not None:
            return weight


with Controller() as controller:
    assert [fill(controller) for _ in range(3)] == [5000] * 3
    assert controller.tally().good == 3
    learned = controller.material()

with Controller(material=learned) as controller:
    assert learned.slow.lag == 15 and fill(controller) == 5000

    controller.start(Target(value=5000, minus=5, plus=5))
    controller.abort()
    controller.start(Target(value=5000, minus=5, plus=5))
    assert controller.step(0).drive == Drive.off and controller.phase() == Phase.waiting
END
