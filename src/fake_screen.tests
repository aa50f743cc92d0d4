// Stand-ins for the screen.
import colors
import screen_io { ScreenIo }
import tasks

// A screen of 80 by 3 that shows nothing, and reads its keys from the test's standard input.
pub data FakeScreen {}

pub FakeScreen is ScreenIo {
  fn size(self) -> (Int, Int) { (80, 3) }
  fn palette(self) -> colors.ColorSupport { :true_color }
  fn is_full_screen(self) -> Bool { true }
  fn hold(self) {}
  fn release(self) {}
  fn draw(self, _text: Str) -> ScreenIo.draw { :done }
  fn write(self, _text: Str) {}
  fn suspend(self) -> ScreenIo.suspend { :resumed }

  fn wait_for_resize(self) -> ScreenIo.wait_for_resize {
    _ = tasks.sleep(forever)
    :canceled
  }

  fn read(self, max_bytes: Size) -> ScreenIo.read {
    match Stdin.read(max_bytes) {
      :ok(bytes) => :bytes(bytes)
      :timed_out => :timed_out
      else => :canceled
    }
  }
}

// A terminal that takes this long over each frame.
pub data SlowTerminal { frame_time: Duration }

pub SlowTerminal is Stdout {
  forward write, flush

  fn write_unbuffered(self, data: [u8], more_ms: Int) -> Stdout.write_unbuffered {
    _ = tasks.sleep(@frame_time)
    Stdout.write_unbuffered(data, more_ms)
  }
}
