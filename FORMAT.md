# The logger's file format
A recording is a series of *frames*. A frame has one sample from each channel, in order. Frames count from 0, and channels from 1.

## Blocks
A file is a series of blocks, with nothing between them. Each holds 64 frames, except for the last, which holds fewer and may hold none. Numbers have their high byte first.

| Bytes | Field |
|-|-|
| 2 | `A5 5A` |
| 2 | The run number, which tells one recording from another |
| 1 | The number of channels, from 1 to 16 |
| 1 | The settling time: how many of a channel's samples are unsettled after it switches range |
| 4 | The block's number, counting from 0 |
| 2 | The number of words |
| 1.5 for each word | Twelve-bit words, high bit first. An odd number of them is followed by four zero bits |
| 4 | The CRC-32, as in gzip, of all of the block that comes before it |

The run number, the channels and the settling time are the same in every block of a file.

## Words
A sample is one word: a *count* from -2047 to 2047, in two's complement. The converter stops at those two limits, so a sample at either is clipped.

The word `800` isn't a count. It begins a *marker*, which is three words long, and belongs to the channel of the sample that has to follow it.

| Word | Field |
|-|-|
| 1 | `800` |
| 2 | The range, from 0 to 4 |
| 3 | The zero correction: the count that 0 V gives on this range, from -2047 to 2047 |

The logger writes a marker before a channel's first sample, and whenever its range or its zero changes. It may also repeat one, so that a reader can recover from damage.

A sample's value is its count less the zero correction, times the range's step.

| Range | Name | Step |
|-|-|-|
| 0 | 20mV | 10 µV |
| 1 | 200mV | 100 µV |
| 2 | 2V | 1 mV |
| 3 | 20V | 10 mV |
| 4 | 200V | 100 mV |

## Reading past damage
A block is *sound* if its checksum matches, its fields are in range, and its words make up at most 64 whole frames. Where no sound block starts, a reader moves on by one byte and tries again.
