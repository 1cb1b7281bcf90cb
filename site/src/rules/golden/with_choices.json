{"last_opened":"bega","games":[{"chapter":"bega","place":{"land":{"squares":["tree","grass","fence","fence","fence","fence","fence","fence","fence","grass","stream","grass","grass","tree","grass","grass","fence","home","yard","fence","home","yard","fence","grass","stream","grass","grass","grass","home","grass","gate","yard","yard","gate","yard","home","fence","grass","stream","grass","home","plot","grass","home","fence","home","yard","fence","plot","plot","fence","grass","stream","grass","lane","grass","grass","grass","fence","fence","fence","fence","gate","fence","fence","grass","stream","grass","lane","grass","lane","lane","lane","lane","lane","lane","lane","lane","lane","lane","bridge","lane","lane","lane","grass","grass","grass","home","fence","fence","fence","fence","grass","grass","stream","grass","home","grass","grass","grass","home","grass","fence","yard","plot","fence","grass","grass","stream","grass","grass","grass","tree","grass","grass","grass","fence","fence","fence","fence","grass","tree","stream","grass","grass","tree"]},"circles":[{"members":[{"household":{"name":"Hana","about":"Keeps office hours in Piassa","free":["morning","evening"]},"spot":43,"hosted_on":6},{"household":{"name":"Tigist","about":"Comes home from the night ward at dawn","free":["morning"]},"spot":28,"hosted_on":4},{"household":{"name":"Selam","about":"Works the late shift at the airport","free":["morning","noon"]},"spot":45,"hosted_on":5}],"due_since":4},{"members":[{"household":{"name":"Kebede","about":"Lays cobblestones until dusk","free":["evening"]},"spot":20,"hosted_on":6},{"household":{"name":"Chaltu","about":"Sells spices in Merkato all day","free":["evening"]},"spot":35,"hosted_on":4},{"household":{"name":"Dawit","about":"Now drives a school bus from dawn to dusk","free":["evening"]},"spot":17,"hosted_on":5}],"due_since":3},{"members":[{"household":{"name":"Almaz","about":"Bakes injera early, and sleeps early","free":["afternoon"]},"spot":100,"hosted_on":6},{"household":{"name":"Yonas","about":"Plays the masinko until late","free":["noon","afternoon"]},"spot":87,"hosted_on":5}],"due_since":4},{"members":[{"household":{"name":"Lensa","about":"Braids hair, with a break for lunch","free":["noon","evening"]},"spot":40,"hosted_on":6},{"household":{"name":"Hirut","about":"Teaches, and comes home at midday","free":["noon"]},"spot":96,"hosted_on":5}],"due_since":0}],"day":6,"homes":[28,17,20,35,100,96,45,87,40,43]},"diary":{"entries":[{"hosts":["Tigist","Bekele","Almaz","Kebede"],"alone":[],"waiting":[]},{"hosts":["Dawit","Hirut","Tolosa","Chaltu"],"alone":[],"waiting":[]},{"hosts":["Selam","Bekele","Yonas","Kebede"],"alone":[],"waiting":[]},{"hosts":["Tigist","Hirut","Almaz","Chaltu"],"alone":[],"waiting":[]},{"hosts":["Selam","Hirut","Yonas","Dawit"],"alone":[],"waiting":[]}]}}],"won":[]}
