// The clock that events and frames use, which counts milliseconds in a float.
import browser

pub fn whole_ms(time: F64) -> Int {
  time.round().to_int() else panic("the page's times are finite")
}

pub fn time_until(time: F64) -> Duration {
  Duration.from_ms(whole_ms(time - window.performance.now()))
}
