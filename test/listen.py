#!/usr/bin/env python3
"""Plays the built site in Chromium, and measures what it sends to the speakers.

Page tests stop at the Audio port. This covers the rest: the audio thread and its two channels.
The sound is in real time, so each step waits until it's heard, up to a generous limit.
"""
import time
import chromium

PHARAOH_HZ, VESPER_HZ = 1175, 2349

# Whatever is connected to the speakers is also connected to an analyser for each side.
TAP = """
const sides = [], connect = AudioNode.prototype.connect;
AudioNode.prototype.connect = function (target, ...rest) {
  if (target instanceof AudioDestinationNode) {
    window.mixer = this;
    const splitter = connect.call(this, new ChannelSplitterNode(this.context));
    for (const side of [0, 1]) {
      sides[side] = new AnalyserNode(this.context, { fftSize: 32768, smoothingTimeConstant: 0 });
      connect.call(splitter, sides[side], side);
    }
  }
  return connect.call(this, target, ...rest);
};
window.volume = side => {
  const samples = new Float32Array(32768);
  sides[side].getFloatTimeDomainData(samples);
  return Math.hypot(...samples) / Math.sqrt(samples.length);
};
window.pitch = () => {
  const bins = new Float32Array(16384);
  sides[0].getFloatFrequencyData(bins);
  const hertz = sides[0].context.sampleRate / 32768;
  return bins.indexOf(Math.max(...bins)) * hertz;
};
window.listen_afresh = () => {
  const analyser = new AnalyserNode(mixer.context, { fftSize: 32768 });
  const samples = new Float32Array(32768);
  mixer.connect(analyser);
  window.peak = 0;
  setInterval(() => {
    analyser.getFloatTimeDomainData(samples);
    peak = Math.max(peak, ...samples);
  }, 100);
};
window.report = () => `Heard ${pitch()} Hz, ${volume(0)} left, ${volume(1)} right.`;
"""


def near(hertz):
    return f"Math.abs(pitch() / {hertz} - 1) < 0.06"


def listen(tab, address):
    tab.visit(address, TAP)
    tab.click("Start listening")
    tab.wait_for("the Pharaoh in 1962", f"{near(PHARAOH_HZ)} && volume(0) > 0.02")
    tab.wait_for("the Pharaoh's entry to open", "shows('Play its call')")
    tab.click("A year earlier")
    tab.wait_for("only the wind in 1961", "pitch() < 500 && volume(0) > 0 && volume(0) < 0.01")
    tab.click("A year later")
    tab.click("A year later")
    # The Vesper only grazes the ring, and still stands out from the wind.
    tab.wait_for("the Vesper in 1963", near(VESPER_HZ))

    tab.click("A year earlier")
    step_east = "new KeyboardEvent('keydown', { key: 'ArrowRight', bubbles: true })"
    for _ in range(6):
        tab.run(f"map.dispatchEvent({step_east})")
    tab.wait_for("the chorus's east edge", "shows('Pharaoh faint, to the west')")
    tab.wait_for("the Pharaoh on the left", f"{near(PHARAOH_HZ)} && volume(0) > 2 * volume(1)")

    tab.click("Sound")
    tab.wait_for("silence", "volume(0) === 0 && volume(1) === 0")
    tab.click("Sound")
    tab.wait_for("the Pharaoh again", near(PHARAOH_HZ))

    # The notebook's call switches the sound on, in a year when the woods are silent.
    tab.click("Sound")
    tab.click("A year earlier")
    tab.wait_for("silence", "volume(0) === 0 && volume(1) === 0")
    tab.click("Play its call")
    in_the_middle = "volume(0) > 0.03 && Math.abs(volume(0) / volume(1) - 1) < 0.05"
    tab.wait_for("one Pharaoh in the middle", f"{near(PHARAOH_HZ)} && {in_the_middle}")
    tab.wait_for("the call to end", "button('Play its call') !== undefined")
    tab.wait_for("the wind after the call", "pitch() < 500 && volume(0) > 0 && volume(0) < 0.01")

    # The browser withholds the sound in the middle of a call, with the page in view.
    tab.click("A year later")
    for way_back in ["Sound", "Play its call"]:
        tab.click("Play its call")
        tab.wait_for("the Pharaoh's call", f"{near(PHARAOH_HZ)} && button('Stop') !== undefined")
        tab.run("sides[0].context.suspend()")
        tab.wait_for("the switch to go off", "button('Sound').ariaPressed === 'false'")
        tab.wait_for("the call to end", "button('Play its call') !== undefined")
        tab.click(way_back)
        is_on = "button('Sound').ariaPressed === 'true' && sides[0].context.state === 'running'"
        has_call = "!==" if way_back == "Play its call" else "==="
        tab.wait_for(f"sound after {way_back}", f"{is_on} && button('Stop') {has_call} undefined")
        time.sleep(1)  # The analysers still hold what they last heard.
        tab.wait_for("the Pharaoh once more", f"{near(PHARAOH_HZ)} && volume(0) > 0.005")

    # A browser that won't allow sound can leave the page unanswered, and relent later.
    tab.click("Sound")
    tab.run("sides[0].context.suspend()")
    tab.run("sides[0].context.resume = () => new Promise(answer => window.relent = answer)")
    tab.click("Sound")
    tab.wait_for("the switch to go off unanswered", "button('Sound').ariaPressed === 'false'")
    tab.run("delete sides[0].context.resume; sides[0].context.resume().then(relent)")
    tab.wait_for("the switch to come on with the sound", "button('Sound').ariaPressed === 'true'")

    # Nothing of a call that was cut off is heard when the sound comes back, in a silent year.
    tab.click("A year earlier")
    tab.wait_for("only the wind", "pitch() < 500 && volume(0) > 0 && volume(0) < 0.01")
    tab.click("Play its call")
    tab.wait_for("the call at its height", "volume(0) > 0.04")
    tab.run("sides[0].context.suspend()")
    tab.wait_for("the switch to go off", "button('Sound').ariaPressed === 'false'")
    tab.run("listen_afresh()")
    tab.click("Sound")
    tab.wait_for("the wind to come back", "peak > 0.005")
    tab.wait_for("nothing louder than the wind", "peak < 0.05")

    # This is how a browser looks to a page that has no https.
    tab.visit(address, "delete BaseAudioContext.prototype.audioWorklet")
    tab.click("Start listening")
    tab.wait_for("a notice that there's no sound", "shows('No sound in this browser.')")

    # Such a page lacks this too, which shows before she has asked for any sound.
    tab.visit(address, "delete window.AudioWorklet")
    tab.click("Play without sound")
    tab.run("document.querySelector('#brood-pharaoh .heading').click()")
    tab.wait_for("a call that can't be played", "button('Play its call')?.disabled === true")


chromium.play(listen)
