// The game's sounds, which are all made from sine waves and filtered noise.
import browser
import random
import storage
import ./rules/game { Event }
import ./rules/kiln { Ending }

pub live muted = storage.slot("muted", false)

// A browser allows sound only after a click or a key press, so this is made at the first of those.
var audio: AudioContext? = none

// Every sound goes through this, so that Mute also stops those that have begun, or were held back.
var main_volume: GainNode? = none

// Whether the browser is holding the sound back. It's a port so that a test can be such a browser.
pub port Speaker {
  is_suspended() -> Bool
  resume() within forever -> resumed | refused
}

pub data BrowserSpeaker {}

pub BrowserSpeaker is Speaker {
  // An iPhone says `interrupted` after a call, or once its screen has been locked.
  fn is_suspended(self) -> Bool { sound.audio?.state is some(:suspended | :interrupted) }

  fn resume(self) -> Speaker.resume {
    context = sound.audio else return :refused
    await context.resume() catch _ { return :refused }
    :resumed
  }
}

pub fn toggle() { @muted.set(not @muted.value) }

pub fn wake() {
  if @audio is not none or not window.supports("AudioContext") { return }
  context = AudioContext()
  volume = GainNode(context)
  volume.connect(context.destination)
  @audio = context
  @main_volume = volume
}

task follow_mute {
  restart on @muted.value

  if @main_volume is some(volume) {
    volume.gain.value = if @muted.value { 0.0 } else { 1.0 }
  }
}

// Sounds that were made while it's suspended would all come out at once as it resumed.
fn is_silent() -> Bool { @muted.value or Speaker.is_suspended() }

// A browser lets the sound go only in answer to a press, and a phone only as one ends. Browsers
// differ in which event that is, and a screen reader may send nothing but a click.
task resume_after_each_press {
  window.on_pointerup(_ => ask_to_resume(), capture: true)
  window.on_touchend(_ => ask_to_resume(), capture: true)
  window.on_click(_ => ask_to_resume(), capture: true)
  window.on_keyup(_ => ask_to_resume(), capture: true)
  await until false
}

// A browser may never answer, so one request can't wait for another.
action ask_to_resume() {
  overlap if running

  if Speaker.is_suspended() { _ = await Speaker.resume() }
}

pub fn play(event: Event) {
  match event {
    :pulled(brick) => {
      hiss(700.0 + F64(brick) * 9.0, 0.5, 0.16)
      tone(190.0, 0.16, 0.09, delay: 0.55)
    }
    // It scrapes off the stack, and knocks home as it reaches the wall.
    :put_back(brick) => {
      hiss(450.0, 0.35, 0.12)
      hiss(700.0 + F64(brick) * 9.0, 0.5, 0.1, delay: 0.55)
      tone(140.0, 0.25, 0.14, delay: 0.58)
    }
    :fell(brick) => {
      delay = 0.25 + F64(brick) * 0.008
      hiss(260.0, 0.8, 0.3, delay: delay)
      tone(75.0, 0.3, 0.25, delay: delay)
    }
    :lifted(_) => for i, pitch in [659.0, 988.0] { tone(pitch, 0.12, 0.7, delay: F64(i) * 0.11) }
    // A real pot pings as its glaze comes under strain.
    :warned(_) => for i in 0..3 { tone(2300.0, 0.07, 0.1, delay: F64(i) * 0.16) }
    :eased(_) | :marked | :unmarked => {}
    :harmed(_, :cracked) => {
      hiss(2600.0, 0.9, 0.12)
      tone(330.0, 0.2, 0.2)
    }
    :harmed(_, _) => for i in 0..7 {
      tone(2900.0 + F64(i * 370 % 900), 0.06, 0.08, delay: F64(i) * 0.05)
    }
    :cooled(_) => tone(523.0, 0.07, 0.5)
    :too_hot(_) => hiss(6000.0, 0.2, 0.3)
    :hemmed_in(_) | :missed => hiss(400.0, 0.15, 0.08)
  }
}

pub fn play_ending(ending: Ending) {
  match ending {
    :emptied => for i, pitch in [523.0, 659.0, 784.0, 1047.0] {
      tone(pitch, 0.12, 1.2, delay: 0.5 + F64(i) * 0.14)
    }
    // These are the overtones of a bell.
    :market => for pitch in [220.0, 440.0, 523.0, 660.0, 880.0] { tone(pitch, 0.08, 2.8) }
    :collapse => hiss(120.0, 1.5, 1.6, delay: 0.3)
  }
}

// A volume control that jumps to `loudness` at `start`, and then dies away.
fn fade(context: AudioContext, loudness: F64, start: F64, seconds: F64) -> GainNode {
  volume = GainNode(context)
  volume.gain.set_value_at_time(loudness, start)
  volume.gain.exponential_ramp_to_value_at_time(0.001, start + seconds)
  if @main_volume is some(main_volume) { volume.connect(main_volume) }
  volume
}

fn tone(pitch: F64, loudness: F64, seconds: F64, delay: F64 = 0.0) {
  if is_silent() { return }
  context = @audio else return
  start = context.current_time + delay
  wave = OscillatorNode(context, frequency: pitch)
  wave.connect(fade(context, loudness, start, seconds))
  wave.start(start)
  wave.stop(start + seconds)
}

fn hiss(pitch: F64, loudness: F64, seconds: F64, delay: F64 = 0.0) {
  if is_silent() { return }
  context = @audio else return
  start = context.current_time + delay
  source = AudioBufferSourceNode(context, buffer: white_noise(context), loop_value: true)
  filter = BiquadFilterNode(context, type: :bandpass, frequency: pitch)
  source.connect(filter)
  filter.connect(fade(context, loudness, start, seconds))
  source.start(start)
  source.stop(start + seconds)
}

const noise_samples = {
  var rng = random.new(1)
  List.filled_by(8000, _ => F32(rng.float() * 2.0 - 1.0))
}

fn white_noise(context: AudioContext) -> AudioBuffer {
  buffer = context.create_buffer(1, noise_samples.size, 22_050)
  buffer.copy_to_channel(noise_samples, 0)
  buffer
}
