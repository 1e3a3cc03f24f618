#!/usr/bin/env python3
"""Takes pictures of the built page in Chromium's high-contrast themes, and measures what shows."""
from helpers import chromium
from helpers.device import Device, screens

# The drawings that have no ground of their own, and so are seen against the theme's.
SHAPES = ".place, .unseen, .lines, .note, button svg"


class Camera(Device):
    scripts = [*Device.scripts, "contrast.js"]

    def set_theme(self, theme):
        features = {"forced-colors": "active", "prefers-color-scheme": theme, "prefers-reduced-motion": "reduce"}
        self.call("Emulation.setEmulatedMedia", features=[{"name": name, "value": features[name]} for name in features])

    def hover_over_everything(self, is_hovering):
        root = self.call("DOM.getDocument")["root"]["nodeId"]
        self.call("CSS.enable")
        for node in self.call("DOM.querySelectorAll", nodeId=root, selector="button, label")["nodeIds"]:
            self.call("CSS.forcePseudoState", nodeId=node, forcedPseudoClasses=["hover"] if is_hovering else [])

    def picture(self):
        self.run("document.getAnimations().forEach((animation) => animation.finish()); settle()")
        return self.call("Page.captureScreenshot", optimizeForSpeed=True)["data"]

    def contrasts(self, selector):
        """How well each of these shapes stands out from what's behind it."""
        shown = self.picture()
        self.ask("setVisibility", selector, "hidden")
        hidden = self.picture()
        self.ask("setVisibility", selector, "")
        return self.ask("differences", shown, hidden, selector)


def check_the_lamp_and_the_shadows(tab, theme):
    tab.start("nine-keen-42")
    lamp_out = tab.picture()
    tab.press_keys("l")
    faint = tab.ask("faintTexts", tab.picture(), "[aria-label=Lamp], [aria-label=Lamp] *")
    assert not faint, f"{theme}: {faint} can hardly be read"
    assert tab.ask("differences", tab.picture(), lamp_out, "[aria-label=Lamp]")[0] >= 3, f"{theme}: the lamp looks out"
    for selector, count in [(".place", 8), (".tile .unseen", 8), (".portrait .unseen", 1)]:
        contrasts = tab.contrasts(selector)
        assert len(contrasts) == count and min(contrasts) >= 3, f"{theme}: {selector} has contrasts of {contrasts}"
    ring = "named({0!r}).focus(), getComputedStyle(named({0!r})).outlineColor"
    rings = {tab.run(ring.format(button)) for button in ["Hint", "Lamp", ".tile[aria-current]"]}
    assert len(rings) == 1, f"{theme}: a focus ring isn't in the theme's color"


def check_every_screen(tab, theme):
    for screen in screens(tab):
        has_dialog = tab.run("named('dialog') !== null")
        for is_hovering in [True, False]:
            tab.hover_over_everything(is_hovering)
            faint = tab.ask("faintTexts", tab.picture(), "dialog *" if has_dialog else "body *")
            assert not faint, f"{theme}, {screen}: {faint} can hardly be read"
        if not has_dialog:
            contrasts = tab.contrasts(SHAPES)
            assert min(contrasts) >= 3, f"{theme}, {screen}: the drawings have contrasts of {contrasts}"


with chromium.open_tab(Camera) as opened:
    opened.set_screen(1280, 1500, scale=2)
    for name in ["light", "dark"]:
        opened.set_theme(name)
        check_every_screen(opened, name)
        check_the_lamp_and_the_shadows(opened, name)
