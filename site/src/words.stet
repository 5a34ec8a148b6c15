// How the page puts what the rules have worked out. A view keeps its own fixed labels and notices.
import ./rules/advice { Reason, Verdict }
import ./rules/edits { Refusal }
import ./rules/entries
import ./rules/limits { Limit, Limits, Rule }
import ./rules/names { Name }
import ./rules/requests { Place, Question }
import ./rules/running_order { Content }
import ./rules/slots { Announcement, Play }
import ./rules/swaps { Swap }
import ./rules/times { Time, length_text, to_the_minute, to_the_second }
import ./rules/tracks { Subject, Track }

part words/answers
part words/limits
part words/names
part words/reasons
part words/running_order
part words/swaps
