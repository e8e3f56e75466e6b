import server/scenarios { start_command }
import ./main

test "the server won't start with batches too large to finish in one try" with scenarios {
  (batch_bytes, exit_code) = each((4 << 30, none), ((4 << 30) + 1, some(2)), (1 << 40, some(2)))
  scenarios.run(main.main, autostart: false, settings: ["BATCH_BYTES={batch_bytes}"], () => {
    expect start_command("").wait_for_exit(10s) == exit_code
  })
}
