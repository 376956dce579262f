import ./scheduler
import ./testing/fixtures { workload_of }

// Eager zeroes both banks at the switch, and the others trap for the one that's used.
fn best_with(lines: Str) -> Text {
  workload = workload_of("bank vec 1 x 8;bank tile 1 x 8;task a;read vec 0;end;{lines}")
  runs =
    Policy.all.map(policy => scheduler.run(workload, policy) catch _ { panic("no read is wrong") })
  best_policies(runs).map(policy => policy.name).join(" ")
}

test best_with {
  "price trap 1"                              => "eager"
  "price zero 5 per 1;price trap 4"           => "lazy adaptive"
  "price zero 5 per 1;price trap 5"           => "eager lazy adaptive"
  "price zero 5 per 1;price trap 4;limit a 9" => "lazy adaptive"
  "price zero 5 per 1;price trap 4;limit a 8" => ""
  "price trap 0;limit a 0"                    => "eager lazy adaptive"
}
