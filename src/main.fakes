// What a file of scenes gets by saying `with main`.
import keys { FakeKeys }
import server/scenarios

with scenarios

// The test database accepts any client, so its password is empty.
with Keys, KeyChecks = FakeKeys.with_keys([("DATABASE_URL", "".bytes)])
