import ./helpers { told }

test "words that follow a stretch's beginning are pointed to from where I enter it" {
  text = """
    [km 0] [start]
    [km 5] [climb begins] No shade.
    [km 10] [gravel begins] Deep ruts.
    [km 12] The [tunnel begins]. [water: a pipe]
    [km 13] [tunnel ends] [sand begins: soft] Hut.
    [km 30] [gravel ends] [sand ends] [climb ends] after the pass.
    [km 50] [finish]
    """
  expect told(text) == [
    "[km 0] [start]",
    """
      [km 20] [gravel begins] [sand begins: soft] [descent begins] after the pass.
      %% Check, not reversed: "after"
      %% Check, may be about this gravel: the words at km 40
      %% Check, may be about this descent: the words at km 45
      """,
    "[km 37] [tunnel begins] [sand ends] Hut.",
    "[km 38] The [tunnel ends]. [water: a pipe]",
    "[km 40] [gravel ends] Deep ruts.",
    "[km 45] [descent ends] No shade.",
    "[km 50] [finish]",
  ]
}

test "a colon with only spaces after it is no warning, and words on a later line count" {
  (colon, printed) = each((":", ""), (": ", ": "), (":\u{a0}", ":\u{a0}"))
  expect told("[km 0] [start] [Песок begins{colon}]\nDeep.\n[km 2.5] [песок ends] [finish]") == [
    "[km 0] [песок begins{printed}] [start]\n%% Check, may be about this песок: the words at km 2.5",
    "[km 2.5] [finish] [песок ends]\nDeep.",
  ]
}
