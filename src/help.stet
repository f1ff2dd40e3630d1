// What the server tells a newcomer.

pub const greeting: Str = """
  FOUR TUGS, ONE SHIP
  Agree on a ship's name with your friends, and each type: join SHIP NAME
  Type help for the commands.

  """

pub const commands: Str = """
  Commands:
    join SHIP NAME    join your friends, who all name the same ship
    say MESSAGE       speak to the other captains
    help, quit

  """
