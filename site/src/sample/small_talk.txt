When did you last see him?
I couldn't say.
Try.
It was before the weather turned.
Was he alone?
He was always alone.
That isn't what I heard.
People here will tell you anything.
They've told me nothing at all.
You'll have had your tea?
I'd like to see for myself.
It was a long time ago.
Not to everyone.
Who else has a key?
Nobody locks a door on Skerry.
Somebody locked this one.
What time was that?
Just after the tide went out.
You're sure?
I was born sure.
Write that down.
My father used to say the same.
And what happened to him?
You ask a lot of questions.
It's most of the job.
Leave it be, for all our sakes.
I wish I could.
Listen. Do you hear that?
It's only the wind.
There's something you haven't told me.
There's plenty.
Start at the beginning.
Which one?
We're running out of daylight.
I never meant anyone harm.
Go on.
That's all I know.
