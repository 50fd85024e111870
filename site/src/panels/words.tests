test farewell_text {
  :full         => "Happily full"
  :closing_time => "Stayed to the end"
  :unimpressed  => "Unimpressed"
  :fed_up       => "Walked off"
}
