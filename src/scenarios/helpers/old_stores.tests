// Stores that earlier builds wrote, from the oldest build to the newest.
import codec
import server/scenarios { write_file }
import /src/main { with_machine }

pub fn write_store(folder: Str, files: [(Text, Text)]) {
  for (name, encoded) in files {
    write_file("{folder}/{name}", codec.from_base64(encoded) else panic("that's base64"))
  }
}

// Runs the scene on a machine that has these files as the store "s".
pub fn with_old_store(files: [(Text, Text)], scene: fn()) {
  with_machine(() => {
    write_store("s", files)
    scene()
  })
}

// In base64, a store with Ann's clicks at 06:00 and 10:00, as it was written before there were
// digests.
pub const store_without_digests: List<(Text, Text)> = [
  (
    "000002.clicks",
    "GgAAAAAAAAADYW5uFaECY53YxkZkaXJlY3QeAKjkp1BHBjiamSoaAAAAAAAAAAsAAAAAAAAAoQL0Yej6AENhbm7P"
      + "fHJQCwAAAAAAAAA=",
  ),
  (
    "000002.final",
    "JwAAAAAAAAADYW5uIqEEdhMkH/RhY50BHgAYlk1NRwYeABiWTU1HBkZkaXJlY3QugMMLJwAAAAAAAAALAAAAAAAA"
      + "AKEC9GHo+gBDYW5uvQyftAsAAAAAAAAA",
  ),
  (
    "000002.visits",
    "JwAAAAAAAAADYW5uIqEEdhMkH/RhY50BHgCo5KdQRwYeAKjkp1BHBkZkaXJlY3T0QPZmJwAAAAAAAAALAAAAAAAA"
      + "AKEC9GHo+gBDYW5uvQyftAsAAAAAAAAA",
  ),
  (
    "feed",
    "hgAAAAAAAACC6qCr7QCjA0wKcbqb6oR2EyQf9GFjnQEeABiWTU1HBh4AGJZNTUcGRmRpcmVjdENhbm7ATSmEdhMk"
      + "H/RhY50BHgCo5KdQRwYeAKjkp1BHBkZkaXJlY3RDYW5uwE0phHYTJB/0YWOdAR4AGJZNTUcGHgAYlk1NRwZGZGly"
      + "ZWN0Q2FubsAhMCmEweiGAAAAAAAAAA==",
  ),
  (
    "manifest",
    "kgAAAAAAAACHfxD9FLRAXVoYtHriCfcC4IKr7fz6AxiaoQLfMPz6TDAwMDAwMi5maW5hbBhag/ka2Gnm+h4AqOSn"
      + "UEcGGwDSSWscAEgnrQGFgCqORxJN+s961gIBAQABoQPuAHYT+nCC3zD8+k0wMDAwMDIudmlzaXRzGFqC3zD8+k0w"
      + "MDAwMDIuY2xpY2tzGE0eAKjkp1BHBiwCDaKSAAAAAAAAAA==",
  ),
]

// In base64, a store as it was written when ties went by spelling alone. Its first batch was
// "ann 06:00, ann 06:00 email, ann 10:00, ann 10:00 search, bo 10:00, bo 10:01 email", and then
// came "ann 10:00 email" as batch 7.
pub const store_with_old_ties: List<(Text, Text)> = [
  (
    "000002.clicks",
    "UAAAAAAAAAADYW5uJKICY53YxkZkaXJlY3QeAKjkp1BHBkZzZWFyY2geAKjkp1BHBgJibyOiAmOd2MZGZGlyZWN0"
      + "HgCo5KdQRwZFZW1haWweAC94q1BHBnGQ1BxQAAAAAAAAABUAAAAAAAAAoQP0Yfms6PoAHzPg8mYgOv2PQmJvNGke"
      + "nRUAAAAAAAAA",
  ),
  (
    "000002.final",
    "JwAAAAAAAAADYW5uIqEEdhMkH/RhY50CHgAYlk1NRwYeABiWTU1HBkZkaXJlY3RNsf/AJwAAAAAAAAAWAAAAAAAA"
      + "AKED9GH5rOj6AB/DcCgkNC2jBkNhbm4vrkj6FgAAAAAAAAA=",
  ),
  (
    "000002.visits",
    "TQAAAAAAAAADYW5uIqEEdhMkH/RhY50CHgCo5KdQRwYeAKjkp1BHBkZkaXJlY3QCYm8ioQR2EyQf9GFjnQIeAC94"
      + "q1BHBh4AqOSnUEcGRmRpcmVjdHaerStNAAAAAAAAABUAAAAAAAAAoQP0Yfms6PoAH0D/YCG5RMtIQmJvZkMzFRUA"
      + "AAAAAAAA",
  ),
  (
    "000003.clicks",
    "GQAAAAAAAAADYW5uFKECY53YxkVlbWFpbB4AqOSnUEcGq4s3WhkAAAAAAAAAFgAAAAAAAAChA/Rh+azo+gAfPMdu"
      + "u/G2xchDYW5uNtq3uhYAAAAAAAAA",
  ),
  (
    "000003.visits",
    "JwAAAAAAAAADYW5uIqEEdhMkH/RhY50DHgCo5KdQRwYeAKjkp1BHBkZkaXJlY3QZs4UXJwAAAAAAAAAWAAAAAAAA"
      + "AKED9GH5rOj6AB8kaKrolnsDVUNhbm5J3o+rFgAAAAAAAAA=",
  ),
  (
    "feed",
    "sAAAAAAAAACD6qDk5KvtAOCkA0wKcbqb6oR2EyQf9GFjnQIeABiWTU1HBh4AGJZNTUcGRmRpcmVjdENhbm7ATSmE"
      + "dhMkH/RhY50CHgCo5KdQRwYeAKjkp1BHBkZkaXJlY3RDYW5uwE0phHYTJB/0YWOdAh4AL3irUEcGHgCo5KdQRwZG"
      + "ZGlyZWN0QmJvwE0phHYTJB/0YWOdAh4AGJZNTUcGHgAYlk1NRwZGZGlyZWN0Q2FubsAhMALwDuuwAAAAAAAAAGkA"
      + "AAAAAAAAg+qg5OSr7QQfGbliayVdBTuiA0wKcbqb6oR2EyQf9GFjnQIeAKjkp1BHBh4AqOSnUEcGRmRpcmVjdENh"
      + "bm7AcNqEdhMkH/RhY50DHgCo5KdQRwYeAKjkp1BHBkZkaXJlY3RDYW5uwE0p6gT4f2kAAAAAAAAA",
  ),
  (
    "manifest",
    "FQEAAAAAAACHfxD9FLRAXVoYtHriCfcDgnZrh6sHHz/pbs2qHMRugyOYq+38+h8NHxQ9FwTbZwYZQQGhA98wnnL8"
      + "+kwwMDAwMDIuZmluYWwfp/shKk1feBIYZYP5Gthp5voeAC94q1BHBhsA0klrHABIJ60BhYAqjkcSTfrPetYHAQIA"
      + "BaID7gB2E/pwg98wnnL8+k0wMDAwMDIudmlzaXRzH/9S6xsmZKx8GIqD3zCecvz6TTAwMDAwMi5jbGlja3MfO09w"
      + "T2ZL6WgYjR4AqOSnUEcGg98wnnL8+k0wMDAwMDMudmlzaXRzHwojxJ3SdxOqGGWD3zCecvz6TTAwMDAwMy5jbGlj"
      + "a3Mfp+hLWJxjOl0YVx4AqOSnUEcGjk1kLxUBAAAAAAAA",
  ),
]

// In base64, a store as it was written before there were sources. Its batch 7 was
// "ann 10:00, bo 07:00, cy 07:00", of which the last two were late.
pub const store_without_sources: List<(Text, Text)> = [
  (
    "feed",
    "OQAAAAAAAACD6qDk5KvtAOChA0wKcbqb6oR2EyQf9GFjnQEeAKjkp1BHBh4AqOSnUEcGRmRpcmVjdENhbm7ATSky"
      + "DABWOQAAAAAAAAA=",
  ),
  (
    "manifest",
    "wwAAAAAAAACJfxD9FLRAXVqmXR2gGLR64gn3AYJ2a4erBx+GrdirTWy2L4MjmKvt/PofifxJn1JtKpABGE1gwLhZ"
      + "YIP5Gthp5voeAKjkp1BHBhsA0klrHABIJ60BhYAqjkcSTfrPetYBAAECAaED7gB2E/pwg98wnnL8+lRzZWFsZWQt"
      + "MDAwMDAxLnZpc2l0cx+ExgsZ0Upk9Rhlg98wnnL8+lRzZWFsZWQtMDAwMDAxLmNsaWNrcx866YSQa8RAixhYHgCo"
      + "5KdQRwYWuXySwwAAAAAAAAA=",
  ),
  (
    "sealed-000001.clicks",
    "GgAAAAAAAAADYW5uFaECY53YxkZkaXJlY3QeAKjkp1BHBjiamSoaAAAAAAAAABYAAAAAAAAAoQP0Yfms6PoAH7nf"
      + "inVQWPwdQ2FubsgdbvMWAAAAAAAAAA==",
  ),
  (
    "sealed-000001.visits",
    "JwAAAAAAAAADYW5uIqEEdhMkH/RhY50BHgCo5KdQRwYeAKjkp1BHBkZkaXJlY3T0QPZmJwAAAAAAAAAWAAAAAAAA"
      + "AKED9GH5rOj6AB+G00gDHGJFwENhbm5bRvXVFgAAAAAAAAA=",
  ),
]

// In base64, a store with Ann's clicks at 06:00 and 10:00, as it was written before the limit could
// be changed.
pub const store_with_fixed_limit: List<(Text, Text)> = [
  (
    "feed",
    "iQAAAAAAAACD6qDk5KvtAOCjA0wKcbqb6oR2EyQf9GFjnQEeABiWTU1HBh4AGJZNTUcGRmRpcmVjdENhbm7ATSmE"
      + "dhMkH/RhY50BHgCo5KdQRwYeAKjkp1BHBkZkaXJlY3RDYW5uwE0phHYTJB/0YWOdAR4AGJZNTUcGHgAYlk1NRwZG"
      + "ZGlyZWN0Q2FubsAhMN7SPauJAAAAAAAAAA==",
  ),
  (
    "manifest",
    "8wAAAAAAAACJAAB/ELRAXVqmXR2geuIv6gn3AgKDI5ir7fz6H2qvwopi+fr4AxidoQPfMJ5y/PpTc2VhbGVkLTAw"
      + "MDAwMi5maW5hbB92HxMFxsoSCxhlwLhZYIWAKo5HEk36z3rWAgEBAAGD2GkEsub6GwDSSWtiR2RlZmF1bHSF/RT5"
      + "GoAqWkD6z+AeAKjkp1BHBgIBABwASCetAaED7gB2E/pwg98wnnL8+lRzZWFsZWQtMDAwMDAyLnZpc2l0cx+ExgsZ"
      + "0Upk9Rhlg98wnnL8+lRzZWFsZWQtMDAwMDAyLmNsaWNrcx866YSQa8RAixhYHgCo5KdQRwYIteM98wAAAAAAAAA=",
  ),
  (
    "sealed-000002.clicks",
    "GgAAAAAAAAADYW5uFaECY53YxkZkaXJlY3QeAKjkp1BHBjiamSoaAAAAAAAAABYAAAAAAAAAoQP0Yfms6PoAH7nf"
      + "inVQWPwdQ2FubsgdbvMWAAAAAAAAAA==",
  ),
  (
    "sealed-000002.final",
    "JwAAAAAAAAADYW5uIqEEdhMkH/RhY50BHgAYlk1NRwYeABiWTU1HBkZkaXJlY3QugMMLJwAAAAAAAAAWAAAAAAAA"
      + "AKED9GH5rOj6AB+efIfhpxhrZkNhbm7cTHJaFgAAAAAAAAA=",
  ),
  (
    "sealed-000002.visits",
    "JwAAAAAAAAADYW5uIqEEdhMkH/RhY50BHgCo5KdQRwYeAKjkp1BHBkZkaXJlY3T0QPZmJwAAAAAAAAAWAAAAAAAA"
      + "AKED9GH5rOj6AB+G00gDHGJFwENhbm5bRvXVFgAAAAAAAAA=",
  ),
]

// In base64, what `init --lateness 2h` wrote before stores were told apart.
pub const store_without_mark: List<(Text, Text)> = [
  (
    "manifest",
    "YwAAAAAAAACJAAB/ELRAXVqmXR2geuIv6gn3AgCDI5ir7fz64AAAYMC4WWCFgCqORxJN+s961gAAAAAAhNhpMX4E"
      + "sub6GwDSSWvgYkdkZWZhdWx0hf0U+RqAKlpA+s/g4AABABwASCetAWBuGhmNYwAAAAAAAAA=",
  ),
]
