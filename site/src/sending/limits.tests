import ./wording

// What the limit's field shows afterward, or else why that was refused.
fn after_typing(limit: Limit, typed: Str) -> Text {
  var changed = Limits {}
  changed.set(limit, read(typed) else return "unreadable") catch refusal {
    return wording.reason(refusal, changed, limit)
  }

  wording.number(changed, limit)
}

test after_typing {
  :peak, "-100"      => "−100"
  :peak, " −6.50 "   => "−6.5"
  :peak, "-0"        => "0"
  :peak, "0.1"       => "Give a level from −100 to 0, in steps of 0.1. It stays at −3 dBFS."
  :noise, "-100.1"   => "Give a level from −100 to 0, in steps of 0.1. It stays at −60 dBFS."
  :gap, "0"          => "0"
  :gap, ".05"        => "0.05"
  :gap, "60"         => "60"
  :gap, "60.01"      => "Give a time from 0 to 60, in steps of 0.01. It stays at 3 s."
  :gap, "-0.01"      => "Give a time from 0 to 60, in steps of 0.01. It stays at 3 s."
  :gap, "2.005"      => "unreadable"
  :gap, ""           => "unreadable"
  :head_low, "1"     => "1"
  :head_low, "1.01"  => "That’s above the upper limit of 1 s. It stays at 0.5 s."
  :tail_high, "0.99" => "That’s below the lower limit of 1 s. It stays at 5 s."
}
