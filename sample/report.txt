27 messages: 21 changed, 6 unchanged, 0 not compared

Changed, by last spoken word:
  тавь: 3 messages (limit, raised, rounded)
    smallest: 12.50 in limit
    old: {name}, 12.50-ээс их дүн оруулна уу.
    new: {name}, 12.50-аас их дүн оруулна уу.
  хорь: 6 messages (limit, raised, rounded)
    smallest: 20 in limit
    old: {name}, 20-ээс их дүн оруулна уу.
    new: {name}, 20-оос их дүн оруулна уу.
  мянга: 6 messages (limit, raised, rounded)
    smallest: 1,000 in limit
    old: {name}, 1,000-ээс их дүн оруулна уу.
    new: {name}, 1,000-аас их дүн оруулна уу.
  зуу: 3 messages (limit, raised, rounded)
    smallest: 2,500 in limit
    old: {name}, 2,500-ээс их дүн оруулна уу.
    new: {name}, 2,500-гаас их дүн оруулна уу.
  сая: 3 messages (limit, raised, rounded)
    smallest: 3,000,000 in limit
    old: {name}, 3,000,000-ээс их дүн оруулна уу.
    new: {name}, 3,000,000-аас их дүн оруулна уу.
