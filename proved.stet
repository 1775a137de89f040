// A generic function is only proved for the types that the package gives it, so these give it
// bytes.
import ./sweepqueue { Dispatch, ReadReply, Range, RequestId, Unit }

pub fn scatter_bytes(
  dispatch: Dispatch,
  data: [u8],
  failed: [Range],
  unit: Unit,
) -> List<ReadReply<u8>> {
  dispatch.scatter(data, failed, unit)
}

pub fn gather_bytes(
  dispatch: Dispatch,
  payloads: Map<RequestId, List<u8>>,
  unit: Unit,
) -> List<u8> {
  dispatch.gather(payloads, unit)
}
