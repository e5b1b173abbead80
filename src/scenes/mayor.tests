// When the mayor tosses unasked.
import server/scenarios
import ../main { divide_ann_and_bob, expect_toss_in, join, receive, send, wait_chimes, with_server }

with scenarios

test "the mayor tosses unasked, less often in a divided village, and pauses at the limit" {
  with_server(max_versions: 3, () => {
    wait_chimes(10)
    join(["ann"])
    wait_chimes(5)
    expect send("ann", "who") == "The village: Ann\n"
    wait_chimes(1)
    expect receive("ann").contains("tosses the coin")

    for _ in 0..47 { wait_chimes(1) }
    expect not receive("ann").contains("tosses the coin")
    wait_chimes(1)
    expect receive("ann").contains("tosses the coin")

    for _ in 0..100 { wait_chimes(1) }
    expect not receive("ann").contains("tosses the coin")
    expect send("ann", "who").lines().size == 3
  })
}

test "the mayor's wait starts again when an action merges two villages" {
  with_server(() => {
    divide_ann_and_bob()
    _ = send("ann", "go bakery\nlight oven")
    _ = send("bob", "go mill\ncarry ladder to bakery\ngo mill\nopen sluice")
    wait_chimes(20)
    expect send("bob", "go bakery\ncarry ladder to mill").contains("The village is whole again!")
    expect_toss_in(6, "bob")
  })
}

test "the mayor's wait starts again when a chime merges two villages" {
  with_server(() => {
    divide_ann_and_bob()
    wait_chimes(1)
    _ = send("ann", "go bakery\nlight oven")
    _ = send("bob", "go mill\nopen sluice")
    wait_chimes(9)
    expect not receive("bob").contains("***")
    wait_chimes(1)
    expect receive("bob").contains("The village is whole again!")
    expect_toss_in(6, "bob")
  })
}

test "the mayor's wait starts again at a toss that a player asks for" {
  with_server(() => {
    join(["ann"])
    wait_chimes(5)
    expect send("ann", "toss").contains("tosses the coin")
    expect_toss_in(48, "ann")
  })
}

test "the mayor's wait starts again while nobody is playing" {
  with_server(() => {
    join(["ann"])
    wait_chimes(4)
    _ = send("ann", "quit")
    wait_chimes(1)
    join(["bob"])
    expect_toss_in(6, "bob")
  })
}
