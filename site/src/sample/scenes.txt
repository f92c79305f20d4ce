Cold open|128|protect|Low Water|The light's out. Thirty years, and it's never once been out.|Then who's that on the gallery?|Morag, get back in the boat.|Morag!
Titles|42|montage|Main Title
The harbor office|152|talk||You're the one they sent from Inverness?|I'm the one who could get a ferry.|There's a room over the chandler's.|Don't drink the water.
The chandler's|118|talk|Salt and Rope|He bought lamp oil on Tuesday. Ten gallons.|The light's been electric since 1974.|Did he say what it was for?|He said he was expecting company.
The crossing|74|montage|The Crossing
The keeper's kitchen|171|talk||Two cups on the table.|He lived alone.|This one's still warm.|Nobody goes upstairs without me.
The logbook|126|talk|Keeper's Theme|Wind southwest, sea moderate. Every day the same.|Until the ninth.|What does it say on the ninth?|It says, “She's early.”
The Puffin Inn|163|talk||We don't talk about the Marigold in here.|Where do you talk about her?|Seven men went out on that boat.|So why are there six names on the wall?
Isla's call|97|talk|Mainland|I'll be home on Friday. I promise.|You said that about last Friday.|Put your sister on.|Hello? Hello?
The manse|149|talk||I buried six empty coffins, Inspector.|And the seventh man?|Ask me as a minister and I can't tell you.|Then take the collar off.
Morag's confession|214|protect|What the Sea Keeps|I was nineteen, and I had the key to the lamp room.|You don't have to do this tonight.|Four minutes. It was only dark for four minutes.|I've counted them every night since.
The cliff path|66|montage|Gannets
The boatshed|158|talk||That's new paint.|It's an old boat.|There's another name under it.|Get me something to scrape with.
The surgery|121|talk|Salt and Rope, reprise|He had a month, perhaps two.|Who else knew?|He asked me to post a letter.|It was addressed to you.
The village hall|176|talk||Nobody leaves the island until the wind drops.|You can't keep us here!|I don't need to. Look out of the window.|Now, who has a boat with a red sail?
The storm rises|83|montage|Gale Warning
The radio room|137|talk||Skerry Light, Skerry Light, come in.|There's nobody out there to answer.|…this is Marigold. Show us the light.|Play that again.
The rescue|196|protect|Over the Bar|Hold her head to the sea!|I can see him! Ten yards, on the left!|Give me your hand!|I've got you. I've got you.
The morning after|144|talk||He hasn't said a word.|He's had thirty years to think of one.|Will you charge her?|I'll miss my ferry.
The lamp room|92|talk|Keeper's Theme, finale|You came back, then.|Somebody has to wind the clock.|There's a second page to the letter.|Read it to me.
Credits|48|montage|End Title
