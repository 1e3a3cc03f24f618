"""A device that can tell where the message is, for messages.py and taps.py."""
from .device import Device


class Phone(Device):
    scripts = [*Device.scripts, "phone.js"]

    def tap_on(self, target):
        box = self.box(target)
        self.tap(box["x"] + box["width"] / 2, box["y"] + box["height"] / 2)
        return box

    def wait_for(self, words):
        self.run(f"(async () => {{ while (named('#message').textContent !== {words!r}) await frame(); await settle() }})()")
