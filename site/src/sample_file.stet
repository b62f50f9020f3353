pub const sample = """
  Reference,Email,Name,Tier,Days,Starts,Kind,Note
  SAMPLE-1,ann@example.com,Ann Berg,Basic,365,2027-01-01,,Annual plan
  SAMPLE-2,bo@example.com,"Bo, Jr.",Premium,30,2027-03-01,Gift,From Ann

  """
