#!/bin/sh
# Calls the package from Python.
set -e

dir=$(mktemp -d)
trap 'rm -rf "$dir"' EXIT
stet build --lib python -o "$dir/dist"
python3 -m zipfile -e "$dir"/dist/*.whl "$dir/site"

PYTHONPATH="$dir/site" python3 - <<'END'
from stet_cutoff import Controller, Drive, Ending, Phase, Target

RATES = {Drive.fast: 20, Drive.slow: 2, Drive.off: 0}


def fill(controller):
    controller.start(Target(value=5000, minus=5, plus=5))
    return complete(controller, 0).reading


def complete(controller, weight):
    falling = [0] * 15
    while True:
        step = controller.step(weight)
        falling.append(RATES[step.drive])
        weight += falling.pop(0)
        match step.ending:
            case Ending.finished(outcome):
                assert outcome.reading == weight
                return outcome
        assert step.ending is None


with Controller() as controller:
    assert [fill(controller) for _ in range(3)] == [5000] * 3
    assert controller.tally().good == 3
    learned = controller.material()

with Controller(material=learned) as controller:
    assert learned.slow.lag == 15 and fill(controller) == 5000

    controller.start(Target(value=5000, minus=5, plus=5))
    controller.abort()
    controller.start(Target(value=5000, minus=5, plus=5))
    assert controller.step(0).drive == Drive.off and controller.phase() == Phase.waiting

with Controller(material=learned) as controller:
    controller.start_net(Target(value=5000, minus=5, plus=5), 100, 140)
    while controller.tare() is None:
        controller.step(120)

    controller.abort()
    controller.resume()
    bag = complete(controller, 120)
    assert (bag.reading, bag.tare, bag.net) == (5120, 120, 5000)

with Controller(material=learned) as controller:
    controller.start(Target(value=5000, minus=5, plus=5))
    controller.change_target(Target(value=6000, minus=5, plus=5))
    assert controller.target().value == 6000 and complete(controller, 0).reading == 6000
END
