// The name of a host, a volume or a controller. It has room for an iSCSI or NVMe qualified name.
pub type Name = Text
  where 1 <= it.size <= 223 and it.bytes.all(byte => byte is '!'..='~'),
    "must be 1 to 223 ASCII characters, with no spaces"
