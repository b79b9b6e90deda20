// Stands in for Web Audio, which would move a test to Chromium.
import ./speaker { Speaker, Voice }

pub data QuietSpeaker {}

pub QuietSpeaker is Speaker {
  fn wake(self) {}

  fn play(self, _voices: List<Voice>) {}
}
