// These tests run the real main on a simulated machine.
import server/scenarios { CommandResult, run_command }

fn with_tool(scene: fn()) { scenarios.run(main, autostart: false, scene) }

test "the conditions up to order 4 are the textbook's eight" with scenarios {
  stdout = """
    order 1: 1 condition
      t  sum b_i = 1
    order 2: 1 condition
      [t]  sum b_i c_i = 1/2
    order 3: 2 conditions
      [t,t]  sum b_i c_i^2 = 1/3
      [[t]]  sum b_i a_ij c_j = 1/6
    order 4: 4 conditions
      [t,t,t]  sum b_i c_i^3 = 1/4
      [t,[t]]  sum b_i c_i a_ij c_j = 1/8
      [[t,t]]  sum b_i a_ij c_j^2 = 1/12
      [[[t]]]  sum b_i a_ij a_jk c_k = 1/24

    """
  with_tool(() => {
    expect run_command("conditions 4") == CommandResult { stdout }
    expect run_command("conditions 5").stdout.contains("sum b_i a_ij c_j a_ik c_k = 1/20\n")
    expect run_command("conditions 0").exit_code == 2
  })
}
