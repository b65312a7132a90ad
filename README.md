# floatstream
Stores long series of slowly changing doubles, by keeping only the bytes that differ from a prediction.
